fn reread(text: Str) -> Text? { Number.parse(text)?.text() }

test "every usual spelling is read exactly" {
  expect reread("12") == "12"
  expect reread("+12.") == "12"
  expect reread("-.050") == "-0.050"
  expect reread("-0.0") == "0.0"
  expect reread("1.5E3") == "1500"
  expect reread("1.25e+1") == "12.5"
  expect reread("6.123233995736766e-17") == "0.00000000000000006123233995736766"
  expect reread("123456789012345678901234567890.1") == "123456789012345678901234567890.1"
}

test "anything else is refused" {
  expect reread(each("", ".", "-", "-.", ".-5", "1.2.3", "1,5", "1_0", "nan", "inf", "0x1")) is none
}

test "an exponent has to be a small whole number" {
  expect reread(each("e5", "1e", "1e1.5", "1e401", "1e-401", "1e99999999999999999999")) is none
}

test "a number reads back as it was written" (digits: Int, places: u8) {
  number = Number { digits: Integer.from_int(digits), places }
  expect Number.parse(number.text()) == number
}

expect Number.parse("-1.5")?.units(3) == Integer.from_int(-1500)
