// The lines that a target prints, such as "120 SCL 0" or "480 BYTE a5 ff".

pub type Micros = Int where it >= 0
pub type Level = low | high

pub type Event = clock(Level) | data_line(Level) | byte(sent: u8, seen: u8)
pub data Line { at: Micros, event: Event }

// Only a whole line is read. So one that a crash cut short can't pass for an earlier timestamp.
pub fn parse(text: [u8]) -> Line? {
  words = text.words().list()
  timestamp = try (try words.first()).parse_digits(10)
  Line { at: try Micros.of(timestamp), event: try parse_event(words[1..]) }
}

fn parse_event(words: [[u8]]) -> Event? {
  match words {
    ["SCL", level] => :clock(try parse_level(level))
    ["SDA", level] => :data_line(try parse_level(level))
    ["BYTE", sent, seen] => :byte(try parse_byte(sent), try parse_byte(seen))
    else => none
  }
}

fn parse_level(word: [u8]) -> Level? {
  match word {
    "0" => :low
    "1" => :high
    else => none
  }
}

fn parse_byte(word: [u8]) -> u8? {
  if word.size == 2 { u8.of(try word.parse_digits(16)) } else { none }
}
