test "each kind of line is read" {
  expect parse("0 SCL 0") == Line { at: 0, event: :clock(:low) }
  expect parse("15 SCL 1") == Line { at: 15, event: :clock(:high) }
  expect parse("  015\tSDA  0 ") == Line { at: 15, event: :data_line(:low) }
  expect parse("9223372036854775807 SDA 1")
    == Line { at: Int.max_value(), event: :data_line(:high) }
  expect parse("480 BYTE a5 FF") == Line { at: 480, event: :byte(0xa5, 0xff) }
}

test "a line has to begin with a timestamp" {
  text = each("", "SCL 0", "-1 SCL 0", "+1 SCL 0", "1.5 SCL 0", "9223372036854775808 SCL 0")
  expect parse(text) is none
}

test "the timestamp has to be followed by one event" {
  rest = each("", "SCL", "SCL 2", "scl 0", "SDA 0 0", "BYTE a5", "BYTE a5 f", "BYTE 100 zz")
  expect parse("7 {rest}") is none
}

// Every word that a line may have, some near misses, and "" to make the line shorter.
const near_words: List<Text> = [
  "", "SCL", "SDA", "BYTE", "scl", "sda", "byte", "0", "1", "2", "01", "001", "+1", "g1",
]

test "of all the ways to combine some words, only README.md's forms are events" {
  var read = Set<Text>()
  for first in near_words {
    for second in near_words {
      for third in near_words {
        for fourth in near_words {
          words = [first, second, third, fourth].filter(word => not word.is_empty()).join(" ")
          if parse("7 {words}") is not none { read.add(words) }
        }
      }
    }
  }

  expect read == Set.of(["SCL 0", "SCL 1", "SDA 0", "SDA 1", "BYTE 01 01"])
}

test "any line reads back as it was printed" (line: Line) {
  words = match line.event {
    :clock(level) => if level is :low { "SCL 0" } else { "SCL 1" }
    :data_line(level) => if level is :low { "SDA 0" } else { "SDA 1" }
    :byte(sent, seen) => "BYTE {sent.hex(2)} {seen.hex(2)}"
  }

  expect parse("{line.at} {words}") == line
}

test "no bytes make the parser panic" (text: List<u8>) { _ = parse(text) }
