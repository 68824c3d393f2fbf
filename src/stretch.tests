import ./model { Small, steps }

test "stretches that touch are joined, and one with no length is kept" {
  found = joined([steps(7, 9), steps(5, 5), steps(2, 4), steps(-1, 2), steps(8, 8), steps(0, 1)])
  expect found == [steps(-1, 4), steps(5, 5), steps(7, 9)]
  expect total(found) == Integer.from_int(7)
}

test "joining keeps just the same positions, in order and apart" (ends: List<(Small, Small)>) {
  found = joined(ends.map(((a, b)) => steps(min(a, b), max(a, b))))
  for i in 1..found.size { expect found[i - 1].to.compare(found[i].from) < 0 }

  var whole_steps = 0
  for halves in -13..=13 {
    at = F64(halves) / 2.0
    is_inside = ends.any(((a, b)) => F64(min(a, b)) <= at <= F64(max(a, b)))
    expect found.any(one => model.float(one.from) <= at <= model.float(one.to)) == is_inside
    if is_inside and halves % 2 != 0 { whole_steps += 1 }
  }

  expect total(found) == Integer.from_int(whole_steps)
}
