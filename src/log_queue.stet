// A log that keeps its lines until standard error has room for them. The usual one blocks the whole
// program instead, so no target would be watched or killed meanwhile.
import exec
import logging
import net
import system
import tasks
import unix { Process }

// With this much waiting, remarks are dropped.
const max_waiting_bytes = 16 << 20

// Lines are written together up to this size, which a pipe takes whole or not at all.
const max_batch_bytes = 4096

const foreground_check_time = 100ms

pub type LogQueue {
  stream: net.ConnId?,  // Standard error. If it can't be opened this way, the usual log has to do.
  is_terminal: Bool = false,
  unsent: Deque<List<u8>> = Deque(),
  waiting_bytes: Size = 0,
}
  claim @waiting_bytes == @unsent.into_list().sum(batch => batch.size)

pub fn LogQueue.new() -> LogQueue {
  :ok(stream) = Exec.standard_stream(:error) else return LogQueue { stream: none }
  LogQueue { stream, is_terminal: Exec.modes(stream) is :ok(_) }
}

// The line is never dropped to make room.
pub fn LogQueue.add(
  edit self,
  level: logging.Level,
  message: LogLine,
  fields: [(LogLine, LogLine)],
) {
  with Log = edit self { logging.log(level, message, fields) }
  @send(until: Clock.monotonic())
}

// Returns false if the remark was dropped. Otherwise it waits for the next `send`.
pub fn LogQueue.add_remark(edit self, plan: Size, remark: [u8]) -> Bool {
  claim result == (old @waiting_bytes < 16 * 1024 * 1024)
  claim result or identical(self, old self)

  if @waiting_bytes >= max_waiting_bytes { return false }

  // `logging.log` would cut the text off at 1,000 bytes.
  text = remark.utf8_lossy()
  fields = [system.LogField.number("plan", plan), system.LogField.text("text", text)]
  @record(system.LogRecord("remark", :info, fields, max_text_bytes: text.size))
  true
}

LogQueue is Log {
  forward is_enabled
  fn record(edit self, record: system.LogRecord) { @line(record.text()) }

  fn line(edit self, line: LogLine) {
    if @stream is none { return Log.line(line) }
    bytes = "{line}\n".into_bytes()
    @waiting_bytes += bytes.size
    if edit @unsent.last() is some(batch) and batch.size + bytes.size <= max_batch_bytes {
      batch.extend(bytes)
    } else {
      @unsent.push_back(bytes)
    }
  }
}

pub fn LogQueue.is_empty(self) -> Bool { @unsent.is_empty() }

// With `stty tostop`, a write would suspend this program while it's a background job.
fn LogQueue.is_held_back(self) -> Bool {
  stream = @stream else return false
  @is_terminal
    and Exec.modes(stream) is :ok(modes)
    and modes.has(:tostop)
    and Exec.foreground(stream) is :ok(group)
    and group != Process.identity().process_group
}

pub fn LogQueue.wait_for_room(self) {
  stream = @stream else return
  if @is_held_back() {
    _ = tasks.sleep(foreground_check_time)
  } else {
    _ = Net.wait_for_any([], [stream])
  }
}

// Writes what there's room for, but only one batch once it's past `until`.
pub fn LogQueue.send(edit self, until: MonotonicTime) {
  if @is_empty() or @is_held_back() { return }
  while @send_batch() and Clock.monotonic() <= until {}
}

// Waits until everything is written, even if that suspends this program. So no target may be
// running.
pub fn LogQueue.flush(edit self) {
  stream = @stream else return
  while not @is_empty() {
    if not @send_batch() { _ = Net.wait_for_any([], [stream]) }
  }
}

// Returns false if there's no batch, or no room for all of it. One that can't be written at all, as
// on a full disk, is dropped.
fn LogQueue.send_batch(edit self) -> Bool {
  stream = @stream else return false
  batch = @unsent.pop_front() else return false
  if Net.write_some(stream, batch) is :sent(count) and count < batch.size {
    @unsent.push_front(copy batch[count..])
    @waiting_bytes -= count
    return false
  }

  @waiting_bytes -= batch.size
  true
}
