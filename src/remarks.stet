// Splits what one target writes on its standard error into remarks: its lines, or pieces of them.

const max_remark_bytes = 4096

pub type RemarkReader {
  buffer: List<u8> = [],
  at: Size = 0,  // Where the next remark begins.
  pub readonly has_ended: Bool = false,
}
  claim @at <= @buffer.size

spec fn RemarkReader.unread(self) -> [u8] { @buffer[@at..] }

pub fn RemarkReader.new() -> RemarkReader { RemarkReader {} }

pub fn RemarkReader.unread_size(self) -> Size { @buffer.size - @at }

pub fn RemarkReader.add(edit self, bytes: [u8]) {
  claim @unread() == (old self).unread() + bytes

  @buffer = concat([@buffer[@at..], bytes])
  @at = 0
}

// Nothing more will be added, so a last line needs no ending.
pub fn RemarkReader.end(edit self) { @has_ended = true }

// Returns the next remark, or none until more is added.
pub fn RemarkReader.next(edit self) -> List<u8>? {
  spec unread = (old self).unread()

  // Nothing is left out but a line ending, and nothing is given twice.
  claim match result {
    some(remark) => unread == remark + @unread()
      or unread == remark + ['\n'] + @unread()
      or unread == remark + ['\r', '\n'] + @unread()
    none => unread == @unread()
  }

  claim if result is some(remark) {
    remark.size <= 4096 and not remark.has('\n') and @unread().size < unread.size
  }

  // Only an unfinished line of about a remark's size is held back, and only until the end.
  claim if result is none {
    unread.size == 0
      or (not @has_ended and not unread.has('\n') and unread.size < max_remark_bytes + 2)
  }

  from = @at
  cut = try first_cut(@buffer[from..], @has_ended)
  @at += cut.next
  copy @buffer[from..from + cut.size]
}

// A remark's size, and where the one after it begins.
data Cut { size: Size, next: Size }

fn first_cut(bytes: [u8], has_ended: Bool) -> Cut? {
  longest_line = max_remark_bytes + 2  // with CR LF
  if bytes.first_items(longest_line).find('\n') is some(end) {
    size = if end > 0 and bytes[end - 1] == '\r' { end - 1 } else { end }
    if size <= max_remark_bytes { return Cut { size, next: end + 1 } }
  } else if bytes.is_empty() or (bytes.size < longest_line and not has_ended) {
    return none
  }

  size = if bytes.size <= max_remark_bytes {
    bytes.size
  } else {
    bytes[..max_remark_bytes].trim_partial_char().size
  }

  Cut { size, next: size }
}
