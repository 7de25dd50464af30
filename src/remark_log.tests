import exec { FakeExec, FakeStreams, Scripts }
import ./log_reader { FakeReader, LogReader, WritesToReader, open_standard_error }

with Exec, Scripts = FakeExec.new(), Net = FakeStreams.new(), LogReader = FakeReader {}

test "a plan with a flood of remarks doesn't hold up another's" with Net = WritesToReader {} {
  open_standard_error()
  var log = LogQueue.new(), remarks = RemarkLog.new()
  for plan in 0..3 { remarks.begin(plan) }
  remarks.add(0, "\n".repeat(10_000))
  remarks.end(0)
  remarks.add(1, "one\ntw")
  remarks.end(2)
  expect remarks.take_turn(edit log) is none
  expect remarks.take_turn(edit log) is some(:caught_up(1))
  expect remarks.take_turn(edit log) is some(:complete(2))
  log.send(until: MonotonicTime.distant_future())
  expect LogReader.received.utf8_lossy()
    == "info: remark plan=0 text=\"\"\n".repeat(64) + "info: remark plan=1 text=\"one\"\n"

  var last: Progress? = none
  while remarks.has_work() { last = remarks.take_turn(edit log) }
  expect last is some(:complete(0)) and remarks.plan_count() == 1
}
