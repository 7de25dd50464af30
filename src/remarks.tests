fn remarks_in(chunks: [[u8]]) -> List<Text> {
  var reader = RemarkReader.new(), found = List<Text>()
  for chunk in chunks {
    reader.add(chunk)
    while reader.next() is some(remark) { found.push(remark.utf8_lossy()) }
  }

  reader.end()
  while reader.next() is some(remark) { found.push(remark.utf8_lossy()) }
  found
}

expect remarks_in([]) == []
expect remarks_in(["\u{feff}"]) == ["\u{feff}"]
expect remarks_in(["one\n\ntw", "o\r", "\nlast"]) == ["one", "", "two", "last"]
expect remarks_in(["10%\r20%\r"]) == ["10%\r20%\r"]

test "a line of 4,096 bytes is one remark, and a longer one is in pieces" {
  full = "x".repeat(4096)
  ending = each("\n", "\r\n", "")
  pieces = (List.filled(each(1, 2), full) + [each("", "y", "yz")]).filter(piece => piece != "")
  written = pieces.join("") + ending
  expect remarks_in(written.bytes.chunks(each(1, 4096, 4097, 65536)).list()) == pieces
}

test "a piece doesn't end inside a character" {
  start = "x".repeat(each(4093..=4095))
  expect remarks_in(["{start}😀!\n"]) == [start, "😀!"]
}

// `Str.lines` would drop a byte-order mark, which is part of what the target wrote.
fn lines_of(written: Str) -> List<Text> {
  var lines = written.replace("\r\n", "\n").split('\n').map(line => copy line)
  if lines.last() == "" { _ = lines.pop() }
  lines
}

// Fills each piece a character at a time.
fn pieces_of(line: Str) -> List<Text> {
  var pieces = List<Text>(), piece = ""
  for char in line.chars {
    if piece.size + char.utf8_size() > 4096 { pieces.push(replace(edit piece, "")) }
    piece.push_char(char)
  }

  pieces + [piece]
}

type ChunkSize = Int where 1 <= it <= 10_000

test "the remarks are the same however the bytes arrive" (written: Text, chunk_size: ChunkSize) {
  expect remarks_in(written.bytes.chunks(chunk_size).list())
    == lines_of(written).flat_map(line => pieces_of(line))
}
