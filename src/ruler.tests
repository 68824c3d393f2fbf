import ./model { steps }

fn station(along: Int, scale: Int) -> Station {
  Station { along: Integer.from_int(along), scale: Integer.from_int(scale) }
}

fn ruler(step_squared: Int) -> Ruler { Ruler { step_squared: Integer.from_int(step_squared) } }

test "a position is rounded outward, unless it's right on a step" {
  (along, scale, step_squared, from, to) = each(
    (0, 1, 2, 0, 0),
    (30, 2, 25, 3, 3),
    (31, 2, 25, 3, 4),
    (29, 2, 25, 2, 3),
    (99, 1, 2, 70, 71),  // 70.004
    (41, 1, 2, 28, 29),  // 28.991
  )

  expect ruler(step_squared).around(station(along, scale)) == steps(from, to)
  expect ruler(step_squared).around(station(-along, scale)) == steps(-to, -from)
}

test "a path's stretch ends where it stops poking through, even at a root" {
  // From 0 to 100, it pokes through where t² is less than `square`. A step is √2.
  (square, last) = each((49, 5), (50, 5), (51, 6), (1, 1), (10_000, 71))
  direction = each(1, -1)
  exit = Exit {
    inside: station(0, 1),
    outside: station(100 * direction, 1),
    inner: Integer.from_int(square),
    shared: Integer.from_int(square),
    outer: Integer.from_int(square - 10_000),
  }

  expect ruler(2).around_exit(exit) == if direction > 0 { steps(0, last) } else { steps(-last, 0) }
}
