import exec { FakeExec, FakeStreams, Scripts }
import tasks
import ./log_reader { FakeReader, LogReader, WritesToReader, open_standard_error }

with Exec, Scripts = FakeExec.new(), Net = FakeStreams.new(), LogReader = FakeReader {}

fn paused_log() -> LogQueue {
  open_standard_error()
  LogReader.resumes_at = Clock.monotonic() + 1s
  LogQueue.new()
}

fn send_all(edit log: LogQueue) {
  _ = tasks.sleep(1s)
  while not log.is_empty() { log.send(until: Clock.monotonic() + 1ms) }
  expect log.waiting_bytes == 0
}

test "lines arrive whole and in order, however little each write takes"
    with Net = WritesToReader {} {
  LogReader.max_write_bytes = each(7, 4095, 65536)
  var log = paused_log(), expected = ""
  for plan in 0..300 {
    text = "x".repeat(if plan % 100 == 0 { 4096 } else { plan % 7 })
    expect log.add_remark(plan, text)
    log.add(:info, "classified", [("plan", "{plan}")])
    expected += "info: remark plan={plan} text=\"{text}\"\ninfo: classified plan={plan}\n"
  }

  send_all(edit log)
  expect LogReader.received == expected.bytes
}

test "with 16 MB waiting, remarks are dropped until there's room, and nothing else is"
    with Net = WritesToReader {} {
  var log = paused_log()
  remark = "x".repeat(4068)  // Its line has 4,096 bytes.
  for _ in 0..4096 { expect log.add_remark(0, remark) }
  expect not log.add_remark(0, "lost")
  log.add(:info, "classified", [])
  send_all(edit log)
  expect log.add_remark(1, "kept")
  send_all(edit log)
  expect LogReader.received[16 << 20..]
    == "info: classified\ninfo: remark plan=1 text=\"kept\"\n".bytes
}

test "a log that can't be written is lost" with Net = WritesToReader {} {
  var log = paused_log()
  log.add(:info, "launched", [])
  LogReader.has_quit = true
  send_all(edit log)
  expect LogReader.received.is_empty()
}
