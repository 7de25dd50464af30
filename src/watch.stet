// Follows one target's trace, and decides when it has to be killed and what class it's in.
import ./findings { Finding }
import ./trace { Line, Micros }
import ./trace_rules as rules

pub data Limits {
  deadline: Duration,    // The longest that the clock may be held low.
  slack: Duration,       // Added to the deadline where that's measured in real time.
  time_limit: Duration,  // The longest that the target may run.
}

// `killed` is for a target that `must_kill` asked for.
pub type Ending = exited(Int) | signaled(Int) | wanted_terminal | killed

// When the clock went low, by the trace's time and by when the line was read.
data Hold { since: Micros, seen_at: MonotonicTime }

data Bus { hold: Hold? = none, is_data_low: Bool = false }

// Why the clock's deadline counts as missed.
type Overrun = in_trace(line: Int) | in_real_time

type Damage = unreadable(line: Int) | wrong_byte(line: Int)

// Of each kind of offense, only the first is kept.
pub type Watch {
  pub readonly limits: Limits,
  started_at: MonotonicTime,
  lines_read: Int = 0,
  previous: Micros = 0,  // The previous trace line's timestamp, even if that was rejected.
  bus: Bus = Bus {},
  overrun: Overrun? = none,
  backward_line: Int? = none,
  damage: Damage? = none,
  is_out_of_time: Bool = false,
  trace: ProofOnly<List<Line?>> = proof_only([]),  // All that `read` was given.
}
  // What's kept here is true of the whole trace.
  claim @lines_read == @trace.size and @previous == rules.last_timestamp(@trace)
  claim (@backward_line is none) == rules.is_in_order(@trace)
  claim (@bus.hold is not none) == rules.leaves_clock_low(rules.accepted(@trace))
  claim @bus.is_data_low == rules.leaves_data_low(rules.accepted(@trace))
  claim (@damage is not none) == (@trace.has(none) or rules.has_wrong_byte(rules.accepted(@trace)))
  claim if @bus.hold is some(hold) { rules.is_held_since(rules.accepted(@trace), hold.since) }
  claim @overrun is some(:in_real_time)
    or (@overrun is not none)
      == rules.holds_too_long(rules.accepted(@trace), @limits.deadline.micros())

pub fn Watch.new(limits: Limits, now: MonotonicTime) -> Watch {
  claim result.limits == limits and result.started_at == now
  claim result.trace.size == 0 and result.overrun is none and not result.is_out_of_time

  Watch { limits, started_at: now }
}

// Takes the target's next line, which is none if it isn't a trace line.
pub fn Watch.read(edit self, parsed: Line?, now: MonotonicTime) {
  claim @trace == old @trace + [parsed]

  // A line that's earlier than the previous one is an offense, and does nothing to the bus.
  claim if parsed is some(line) and line.at < old @previous {
    @bus == old @bus and @backward_line is not none
  }

  claim if parsed is some(line) { @previous == line.at } else { @previous == old @previous }
  claim (@backward_line is not none)
    == (old @backward_line is not none or (parsed is some(line) and line.at < old @previous))

  // The deadline is missed just when it already was, or this accepted line is past it.
  claim (@overrun is not none)
    == (old @overrun is not none
      or (parsed is some(line)
        and line.at >= old @previous
        and old @bus.hold is some(hold)
        and line.at > hold.since + @limits.deadline.micros()))

  // Only a check of the time can blame a target in real time.
  claim (@overrun is some(:in_real_time)) == (old @overrun is some(:in_real_time))

  // An accepted line about the clock starts a hold or ends one.
  claim if parsed is some(line) and line.at >= old @previous and line.event is :clock(level) {
    (@bus.hold is not none) == (level is :low)
  }

  claim if old @bus.hold is none and @bus.hold is some(hold) {
    parsed == Line { at: hold.since, event: :clock(:low) } and hold.seen_at == now
  }

  // A target can't put off its deadline by printing anything but a release of the clock.
  claim if old @bus.hold is some(held)
      and not (parsed is some(line) and line.event is :clock(:high)) {
    @bus.hold is some(hold)
      and hold.seen_at == held.seen_at
      and hold.since
        == if parsed is some(line) and line.at >= old @previous and line.event is :clock(:low) {
          min(held.since, line.at)
        } else {
          held.since
        }
  }

  // Nothing that a target prints brings its time limit closer, or puts it off.
  claim @limits == old @limits and @started_at == old @started_at
  claim @is_out_of_time == old @is_out_of_time

  @trace = proof_only(@trace + [parsed])
  @lines_read += 1
  line = parsed else {
    @damage = @damage else :unreadable(@lines_read)
    return
  }

  if line.at < replace(edit @previous, line.at) {
    @backward_line = @backward_line else @lines_read
    return
  }

  if @bus.hold is some(hold) and line.at - hold.since > @limits.deadline.micros() {
    @overrun = @overrun else :in_trace(@lines_read)
  }

  if line.event is :byte(sent, seen) and sent != seen {
    @damage = @damage else :wrong_byte(@lines_read)
  }

  @bus.apply(line, now)
}

fn Bus.apply(edit self, line: Line, now: MonotonicTime) {
  match line.event {
    :clock(:low) => if edit @hold is some(hold) {
      hold.since = min(hold.since, line.at)  // The trace may have gone back in time meanwhile.
    } else {
      @hold = Hold { since: line.at, seen_at: now }
    }
    :clock(:high) => @hold = none
    :data_line(level) => @is_data_low = level is :low
    :byte(_, _) => {}
  }
}

// Applies the limits in real time. All that the target printed before `now` has to have been read,
// or it could be blamed for a hold that it had ended.
pub fn Watch.check_time(edit self, now: MonotonicTime) {
  claim (@overrun is not none)
    == (old @overrun is not none
      or (@bus.hold is some(hold) and now > hold.seen_at + (@limits.deadline + @limits.slack)))
  claim @is_out_of_time == (old @is_out_of_time or now > @started_at + @limits.time_limit)
  claim identical(self, Watch { ..old self, overrun: @overrun, is_out_of_time: @is_out_of_time })

  // An overdue target has to be killed, and one that's within its limits is spared.
  claim @must_kill() == (old @must_kill() or now > @due_at())

  if @release_due_at() is some(due) and now > due { @overrun = @overrun else :in_real_time }
  if now > @end_due_at() { @is_out_of_time = true }
}

// The last moment at which a silent target is still within its limits.
pub fn Watch.due_at(self) -> MonotonicTime {
  claim result == match @bus.hold {
    some(hold) =>
      min(hold.seen_at + (@limits.deadline + @limits.slack), @started_at + @limits.time_limit)
    none => @started_at + @limits.time_limit
  }

  if @release_due_at() is some(due) { min(due, @end_due_at()) } else { @end_due_at() }
}

fn Watch.release_due_at(self) -> MonotonicTime? {
  @bus.hold.map(hold => hold.seen_at + (@limits.deadline + @limits.slack))
}

fn Watch.end_due_at(self) -> MonotonicTime { @started_at + @limits.time_limit }

pub fn Watch.has_missed_deadline(self) -> Bool { @overrun is not none }

pub fn Watch.must_kill(self) -> Bool {
  // No other offense gets a target killed, since a corrupted one may yet be hung.
  claim result == (@overrun is not none or @is_out_of_time)

  @has_missed_deadline() or @is_out_of_time
}

// The order matters, since a target may have done several things wrong. Other damage ranks below a
// crash or a kill, which can itself cut a line short or leave the bus busy.
pub fn Watch.finding(self, ending: Ending) -> Finding {
  spec lines = rules.accepted(@trace)
  spec missed_deadline =
    rules.holds_too_long(lines, @limits.deadline.micros()) or @overrun is some(:in_real_time)
  spec is_damaged = @trace.size == 0 or @trace.has(none) or rules.has_wrong_byte(lines)
  spec is_busy = rules.leaves_clock_low(lines) or rules.leaves_data_low(lines)

  // README.md's table of classes.
  claim result.class()
    == if missed_deadline {
      :hung
    } else if not rules.is_in_order(@trace) {
      :corrupted
    } else if ending is :killed {
      :hung
    } else if ending is not :exited(0) {
      :crashed
    } else if is_damaged or is_busy {
      :corrupted
    } else {
      :recovered
    }

  // No failure passes for a recovery. This is about the lines as they were printed, so a mistake
  // about which are accepted can't hide one.
  claim if result.class() is :recovered {
    ending is :exited(0) and @trace.size > 0 and rules.is_harmless(@trace)
  } by {
    rules.a_clean_trace_is_harmless(@trace)
  }

  match @overrun {
    some(:in_trace(line)) => return :held_clock_in_trace(line)
    some(:in_real_time) => return :held_clock_in_real_time
    none => {}
  }

  if @backward_line is some(line) { return :went_backward(line) }
  match ending {
    :killed => :outlasted_time_limit
    :exited(0) => @finding_after_clean_exit()
    :exited(code) => :exit_code(code)
    :signaled(number) => :signal(number)
    :wanted_terminal => :wanted_terminal
  }
}

fn Watch.finding_after_clean_exit(self) -> Finding {
  match @damage {
    some(:unreadable(line)) => :unreadable(line)
    some(:wrong_byte(line)) => :wrong_byte(line)
    none if @lines_read == 0 => :no_trace
    none if @bus.hold is not none => :left_clock_low
    none if @bus.is_data_low => :left_data_low
    none => :bus_idle
  }
}
