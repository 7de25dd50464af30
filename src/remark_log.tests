import exec { FakeExec, FakeStreams, Scripts }
import ./log_reader { FakeReader, LogReader, WritesToReader, open_standard_error }

with Exec, Scripts = FakeExec.new(), Net = FakeStreams.new(), LogReader = FakeReader {}

test "a plan with a flood of remarks doesn't hold up another's" with Net = WritesToReader {} {
  open_standard_error()
  var log = LogQueue.new(), remarks = RemarkLog.new()
  for plan in 0..3 { remarks.begin(plan) }
  remarks.add(0, "\n".repeat(10_000), edit log)
  remarks.end(0)
  remarks.add(1, "one\ntw", edit log)
  remarks.end(2)
  expect remarks.take_turn(edit log) is none
  expect remarks.take_turn(edit log) is some(:caught_up(1))
  expect remarks.take_turn(edit log) is some(:complete(2))
  log.send(until: MonotonicTime.distant_future())
  expect LogReader.received.utf8_lossy()
    == "info: remark plan=0 text=\"\"\n".repeat(64) + "info: remark plan=1 text=\"one\"\n"

  var last: Progress? = none
  while remarks.has_work() { last = remarks.take_turn(edit log) }
  expect last is some(:complete(0)) and remarks.plan_count() == 1
}

test "remarks that can't be paused don't pile up, and are still counted"
    with Net = WritesToReader {} {
  open_standard_error()
  var log = LogQueue.new(), remarks = RemarkLog.new()
  remarks.begin(7)
  for _ in 0..20 { remarks.add(7, "{"x".repeat(4068)}\n".repeat(250), edit log) }
  expect remarks.sources[7].reader.unread_size() <= 1 << 20
  remarks.end(7)
  while remarks.has_work() { _ = remarks.take_turn(edit log) }
  log.flush()

  // 4,096 of the 5,000 fill the log.
  expect LogReader.received[16 << 20..] == "warn: remarks dropped plan=7 count=904\n".bytes
}
