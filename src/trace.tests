test "each kind of line is read" {
  expect parse("0 SCL 0") == Line { at: 0, event: :clock(:low) }
  expect parse("15 SCL 1") == Line { at: 15, event: :clock(:high) }
  expect parse("  015\tSDA  0 ") == Line { at: 15, event: :data_line(:low) }
  expect parse("9223372036854775807 SDA 1")
    == Line { at: Int.max_value(), event: :data_line(:high) }
  expect parse("480 BYTE a5 FF") == Line { at: 480, event: :byte(0xa5, 0xff) }
}

test "a line has to begin with a timestamp" {
  text = each("", "SCL 0", "-1 SCL 0", "+1 SCL 0", "1.5 SCL 0", "9223372036854775808 SCL 0")
  expect parse(text) is none
}

test "the timestamp has to be followed by one event" {
  rest = each("", "SCL", "SCL 2", "scl 0", "SDA 0 0", "BYTE a5", "BYTE a5 f", "BYTE 100 zz")
  expect parse("7 {rest}") is none
}

test "no bytes make the parser panic" (text: List<u8>) { _ = parse(text) }
