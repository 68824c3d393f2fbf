// Names of solids and lines, which can have any bytes.
import server/scenarios
import ../main { checked, with_tool }
import ./samples { bent_lot, house }

with scenarios

test "a name can't put control characters in the report" {
  with_tool(() => {
    result = checked(bent_lot, "o a\u{1b}[1Gb\nv 5 5 200\nf 1 1 1")
    expect result.stdout.starts_with(`FAIL a\u{1b}[1Gb` + "\n")
  })
}

test "names that aren't UTF-8 stay apart" {
  // These are two Russian words of three letters each, as Windows writes them.
  (first, second): ([u8; 3], [u8; 3]) = ([0xe4, 0xee, 0xec], [0xf1, 0xe0, 0xe4])
  vertices = "v 5 5 101\nv 5 5 200\n"
  two = concat([vertices, "o ", first, "\nf 1 1 1\no ", second, "\nf 2 2 2"])
  with_tool(() => {
    printed = checked(bent_lot, two).stdout
    expect printed.contains(`PASS \x{e4}\x{ee}\x{ec}`)
      and printed.contains(`FAIL \x{f1}\x{e0}\x{e4}`)

    empty = concat([vertices, "o ", first, "\nf 1 1 2\no ", second])
    expect checked(bent_lot, empty).stderr.contains("has no faces")

    renamed = bent_lot.bytes.replace("street", first).replace("east", second)
    expect checked(renamed, house).stdout.contains(`lot line              \x{f1}\x{e0}\x{e4}`)
  })
}

test "each byte of a name tells its solid from the others, and is safe to print" {
  // These begin a plain name, a character of UTF-8, one in Latin-1, and what looks like an escape.
  starts: List<List<u8>> = [['a'], [0xd0], [0xe4], concat([`\x{e4}`])]
  var file = concat(["v 5 5 101\n"]), count = 0
  for start in starts {
    for code in 1..256 {
      if code is 10..=13 { continue }  // A line can't hold these.
      file.extend(concat(["o ", start, [u8(code)], ".\nf 1 1 1\n"]))
      count += 1
    }
  }

  with_tool(() => {
    rows = checked(bent_lot, file).stdout.lines().map(row => copy row)
    expect Set.of(rows.filter(row => row.starts_with("PASS "))).size == count
    expect rows.all(row => not row.chars.any(char => char.is_unsafe_to_print()))
  })
}
