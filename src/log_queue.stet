// A log that keeps its lines until standard error has room for them. The usual one blocks the whole
// program instead, so no target would be watched or killed meanwhile.
import exec
import logging
import net
import system

// `stream` is standard error. If the system can't open it this way, the usual log has to do.
pub type LogQueue { stream: net.ConnId?, unsent: Deque<List<u8>> = Deque() }

pub fn LogQueue.new() -> LogQueue {
  LogQueue { stream: if Exec.standard_stream(:error) is :ok(stream) { stream } else { none } }
}

pub fn LogQueue.add(
  edit self,
  level: logging.Level,
  message: LogLine,
  fields: [(LogLine, LogLine)],
) {
  with Log = edit self { logging.log(level, message, fields) }
}

// Unlike `add`, this doesn't cut the text off at 1,000 bytes.
pub fn LogQueue.add_remark(edit self, plan: Size, remark: [u8]) {
  text = remark.utf8_lossy()
  fields = [system.LogField.number("plan", plan), system.LogField.text("text", text)]
  @record(system.LogRecord("remark", :info, fields, max_text_bytes: text.size))
}

LogQueue is Log {
  forward is_enabled
  fn record(edit self, record: system.LogRecord) { @line(record.text()) }

  fn line(edit self, line: LogLine) {
    if @stream is none { return Log.line(line) }
    @unsent.push_back(concat(["{line}\n"]))
    @send()
  }
}

pub fn LogQueue.is_empty(self) -> Bool { @unsent.is_empty() }

// Writes what there's room for. A line that fails, as on a full disk, is dropped.
pub fn LogQueue.send(edit self) {
  stream = @stream else return
  while @unsent.pop_front() is some(line) {
    if Net.write_some(stream, line) is :sent(count) and count < line.size {
      @unsent.push_front(copy line[count..])
      return
    }
  }
}
