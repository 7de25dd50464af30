// A fake of whoever is at the other end of standard error.
import exec
import net
import sim
import tasks

pub port LogReader {
  receive(bytes: [u8]) -> taken(Size) | gone
  time_until_ready() -> Duration
  time_to_write() -> Duration
}

// From `resumes_at` on, it takes up to `max_write_bytes` of each write, unless it has quit.
pub shared type FakeReader {
  pub resumes_at: MonotonicTime = MonotonicTime.distant_past(),
  pub max_write_bytes: Size = 65536,
  pub write_time: Duration = 0s,
  pub has_quit: Bool = false,
  pub received: List<u8> = [],
}

pub FakeReader is LogReader {
  fn receive(edit self, bytes: [u8]) -> LogReader.receive {
    if Clock.monotonic() < @resumes_at { return :taken(0) }
    if @has_quit { return :gone }
    taken = bytes.first_items(@max_write_bytes)
    @received.extend(taken)
    :taken(taken.size)
  }

  fn time_until_ready(self) -> Duration { max(@resumes_at - Clock.monotonic(), 0s) }
  fn time_to_write(self) -> Duration { @write_time }
}

// Gives every write to the reader, since the program writes to no stream but its log.
pub data WritesToReader {}

pub WritesToReader is Net {
  forward listen,
    listen_as,
    accept,
    connect,
    connect_public,
    read,
    write,
    write_pieces,
    write_counted,
    read_some,
    peek,
    wait_for_close,
    bytes_written,
    unacked_bytes,
    peer_key,
    cancel_on_close,
    shutdown,
    cancel_holder,
    close,
    reset_on_close,
    is_open,
    keep_open,
    attach_to_task

  fn wait_for_any(self, to_read: [net.ConnId], to_write: [net.ConnId]) -> Net.wait_for_any {
    if to_write.is_empty() { return Net.wait_for_any(to_read, to_write) }
    if tasks.sleep(LogReader.time_until_ready()) is :woke { :ready([0]) } else { :canceled }
  }

  fn write_some(self, _stream: net.Conn, bytes: [u8]) -> Net.write_some {
    sim.block_core(LogReader.time_to_write())
    if LogReader.receive(bytes) is :taken(count) { :sent(count) } else { :closed }
  }
}

// The fake Exec has no standard error to open, so a pipe stands in.
pub fn open_standard_error() {
  :ok(_, input) = Exec.pipe() else panic("the fake has pipes")
  Exec.standard_stream.answer_next(:ok(input.id()))
}
