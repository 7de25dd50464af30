import ./findings { Class }
import ./trace

const limits = Limits { deadline: 100us, slack: 20us, time_limit: 1s }

// No real time passes between the lines.
fn watching(lines: Str) -> Watch {
  var watch = Watch.new(limits, Clock.monotonic())
  for line in lines.replace("; ", "\n").lines() { watch.read(trace.parse(line), Clock.monotonic()) }
  watch
}

fn judge(lines: Str, ending: Ending = :exited(0)) -> Finding { watching(lines).finding(ending) }

test "a hold may last until its deadline, and no longer" {
  expect judge("10 SCL 0; 110 SCL 1; 110 SCL 0; 210 SCL 1") == :bus_idle
  expect judge("10 SCL 0; 111 SCL 1") == :held_clock_in_trace(2)
  expect judge("10 SCL 0; 90 SCL 0; 111 SDA 1; 500 SCL 1") == :held_clock_in_trace(3)
  expect judge("0 SCL 0; 9223372036854775807 SCL 1") == :held_clock_in_trace(2)
}

test "a silent hold is overdue once its deadline and the slack have passed" {
  var watch = watching("10 SCL 0")
  expect watch.due_at() == watch.started_at + 120us
  watch.check_time(watch.due_at())
  expect not watch.must_kill()
  watch.check_time(watch.due_at() + 1us)
  expect watch.must_kill() and watch.finding(:killed) == :held_clock_in_real_time
}

test "with the clock released, only the time limit applies" {
  var watch = watching("10 SCL 0; 20 SCL 1; 30 SDA 0")
  expect watch.due_at() == watch.started_at + 1s
  watch.check_time(watch.due_at())
  expect not watch.must_kill()
  watch.check_time(watch.due_at() + 1us)
  expect watch.must_kill() and watch.finding(:killed) == :outlasted_time_limit
}

test "a missed deadline outranks what came before, and how the target ended" {
  ending: Ending = each(:exited(0), :exited(3), :signaled(11), :killed)
  expect judge("9 SDA 0; 5 SDA 1; junk; 9 BYTE 00 ff; 10 SCL 0; 200 SCL 1", ending)
    == :held_clock_in_trace(6)
}

test "a hold that's too long by both clocks is blamed on the one that showed it first" {
  var watch = watching("10 SCL 0; 500 SDA 1")
  watch.check_time(watch.due_at() + 1us)
  expect watch.finding(:killed) == :held_clock_in_trace(2)
}

test "a timestamp may repeat, but not go backward" {
  ending: Ending = each(:exited(0), :exited(3), :signaled(11), :killed)
  expect judge("5 SDA 0; 5 SDA 1") == :bus_idle
  expect judge("5 SDA 0; 4 SDA 1; 3 SDA 1", ending) == :went_backward(2)
}

test "a rejected line neither starts a hold nor ends one" {
  expect judge("50 SDA 1; 40 SCL 0; 900 SCL 1") == :went_backward(2)
  expect judge("50 SCL 0; 40 SCL 1; 900 SDA 1") == :held_clock_in_trace(3)
}

test "one timestamp far in the future doesn't hide a later hold" {
  expect judge("9000000 SDA 1; 10 SDA 1; 20 SCL 0; 500 SCL 1") == :held_clock_in_trace(4)
}

test "nor does it if the clock went low at that timestamp" {
  expect judge("9000000 SCL 0; 10 SDA 1; 20 SCL 0; 121 SCL 1") == :held_clock_in_trace(4)
  expect judge("9000000 SCL 0; 10 SDA 1; 20 SCL 0; 120 SCL 1") == :went_backward(2)

  // A long search found this one, on which the class differed from the model's.
  expect judge(
    "60 SCL 0; 40 SDA 0; 40 SCL 0; 20 SCL 0; 60 SCL 0; 80 SCL 0; 100 BYTE 01 03; 160 SCL 0"
  ) == :held_clock_in_trace(8)
}

test "a clean exit isn't enough" {
  expect judge("") == :no_trace
  expect judge("1 SCL 0") == :left_clock_low
  expect judge("1 SDA 0") == :left_data_low
  expect judge("1 BYTE a5 a5; 2 BYTE a5 ff; junk") == :wrong_byte(2)
  expect judge("1 SDA 1; junk; 2 BYTE a5 ff") == :unreadable(2)
}

test "a crash outranks the mess that it leaves" {
  expect judge("1234 SCL 0; 12", :signaled(11)) == :signal(11)
  expect judge("", :exited(3)) == :exit_code(3)
}

// Small steps, so that ties, holds near the deadline and steps backward all come up.
type Gap = Int where -1 <= it <= 6
type Printed = clock_low | clock_high | data_low | data_high | bad_byte

// Works out the class from the whole trace at once, as SPEC.md and README.md word it.
fn model(times: [Int], printed: [Printed], exit_code: Int) -> Class {
  accepted = List.filled_by(times.size, i => i).filter(i => i == 0 or times[i] >= times[i - 1])
  for low in accepted.filter(i => printed[i] is :clock_low) {
    for later in accepted.filter(i => i > low and times[i] > times[low] + 100) {
      if not accepted.any(i => low < i < later and printed[i] is :clock_high) { return :hung }
    }
  }

  if accepted.size < times.size { return :corrupted }
  if exit_code != 0 { return :crashed }
  is_busy = printed.last_where(p => p is :clock_low | :clock_high) is some(:clock_low)
    or printed.last_where(p => p is :data_low | :data_high) is some(:data_low)
  if is_busy or printed.is_empty() or printed.has(:bad_byte) { :corrupted } else { :recovered }
}

table words(printed: Printed) -> Str {
  :clock_low  => "SCL 0"
  :clock_high => "SCL 1"
  :data_low   => "SDA 0"
  :data_high  => "SDA 1"
  :bad_byte   => "BYTE 01 03"
}

test "the class matches a plain model" (steps: List<(Gap, Printed)>, has_crashed: Bool) {
  var times = List<Int>(), lines = List<Text>()
  for (gap, printed) in steps {
    at = (times.last() else 1_000_000) + gap * 20
    times.push(at)
    lines.push("{at} {words(printed)}")
  }

  exit_code = if has_crashed { 1 } else { 0 }
  expect judge(lines.join("; "), :exited(exit_code)).class()
    == model(times, steps.map(step => step.1), exit_code)
}
