// Why a point before the last four digits divides a number by 10,000.
part of report

proof fn last_digit(whole: Int, width: Int) {
  require whole >= 0, width >= 1

  claim zero_padded(whole, width + 1) == zero_padded(whole / 10, width) + [digit(whole)]
}

proof fn four_places(steps: Int) {
  claim number.with_point(steps, 4) == shown(steps)

  size = steps.abs()
  last_digit(size, 4)
  last_digit(size / 10, 3)
  last_digit(size / 100, 2)
  last_digit(size / 1000, 1)
}
