// Runs a campaign's targets from one loop, which reads their traces and kills the ones that hang.
import children { Children }
import exec
import net
import streams
import system
import tasks
import ./campaign { Plan }
import ./findings { Finding }
import ./log_queue { LogQueue }
import ./remark_log { RemarkLog }
import ./schedule { Jobs, Schedule }
import ./target
import ./trace
import ./watch { Ending, Limits, Watch }

// No trace line is nearly this long. Without a limit, a babbling target could use up the memory.
const max_line_bytes = 4096

// Past this, the log has to wait for the next round, so that it can't delay a kill.
const log_time_per_round = 1ms

pub data Options { simulator: Setting, jobs: Jobs, slack: Duration }

// The fault is the machine's or the operator's, so it mustn't become a plan's class.
pub data CannotRun { index: Size, reason: Text }

// Only `processes` reads from `pipe`, and closes it at its end.
type Slot { watch: Watch, pipe: net.ConnId, lines: streams.LineReader, is_killed: Bool = false }

// `slots` and `processes` are keyed by the plan's index. A plan keeps its slot until all of its
// processes are gone.
type Runner {
  options: Options,
  plans: [Plan],
  schedule: Schedule,
  slots: Map<Size, Slot>,
  processes: Children<Size>,
  remarks: RemarkLog,
  log: LogQueue,
  is_machine_full: Bool = false,  // The system refused a start, and no target has ended since.
}
  claim @schedule.stages.size == @plans.size and @schedule.jobs == @options.jobs
  claim @slots.size == @schedule.running

  // A slot belongs to a running plan, whose target is held to that plan's own limits.
  claim every index, slot in @slots {
    index < @plans.size
      and @schedule.stages[index] is :running
      and slot.watch.limits.deadline == @plans[index].deadline
      and slot.watch.limits.time_limit == @plans[index].time_limit
      and slot.watch.limits.slack == @options.slack
  }

// Returns a finding for each plan, in order.
pub fn run(plans: [Plan], options: Options) -> List<Finding> {
  claim if succeeds { result.size == plans.size }
  claim never uses target.start except [Runner.launch]
  claim never uses Children.stop except [Runner.kill_overdue, Runner.abandon]
  claim if succeeds { Runner.abandon never called }
  claim never uses Schedule.finish except [Runner.handle]

  // A write to the usual log blocks the whole program while standard error is full.
  claim never uses Log except [LogQueue.add, LogQueue.add_remark]

  var runner = Runner {
    options,
    plans,
    schedule: Schedule.new(plans.size, options.jobs),
    slots: Map(),
    processes: Children<Size>.new(max_queued_bytes: 0),
    remarks: RemarkLog.new(),
    log: LogQueue.new(),
  }

  while not (runner.schedule.is_done() and runner.remarks.plan_count() == 0) {
    runner.run_round() catch cannot_run {
      runner.abandon()
      fail cannot_run
    }
  }

  runner.log.flush()
  runner.schedule.findings()
}

// Kills the running targets, and finishes the log with their last remarks. They get no class.
fn Runner.abandon(edit self) {
  for index, _ in @slots { @processes.stop(index) }
  while @remarks.plan_count() > 0 {
    @wait(forever)
    while @processes.next() is some(event) {
      match event {
        :error(index, bytes) => @queue_remarks(index, bytes)
        :exited(index, _) => @remarks.end(index)
        :output(_, _) | :writable(_) => {}
      }
    }

    @write_log()
  }

  @log.flush()
}

// A round starts at most one target, so that a long run of starts can't delay a kill.
fn Runner.run_round(edit self) {
  claim never uses LogQueue.flush

  if @startable() is some(index) { @launch(index) }
  @wait(@time_to_wait())
  while @processes.next() is some(event) { @handle(event) }

  // If this program was held up, an overdue target's release of the clock may still be in its pipe.
  now = Clock.monotonic()
  if now > @next_due_at() { @catch_up(now) }
  @kill_overdue(now)
  @write_log()
}

// Returns as soon as a target has news or more can be logged.
fn Runner.wait(edit self, limit: Duration) {
  time = if @remarks.has_work() { 0s } else { limit }
  tasks.limit_waits(time, () => {
    if time == 0s or @log.is_empty() { return @processes.wait() }
    _ = tasks.race(() => @processes.wait(), () => @log.wait_for_room())
  })
}

spec fn Runner.has_same_targets(self, other: Runner) -> Bool {
  identical(@slots, other.slots) and identical(@schedule, other.schedule)
}

fn Runner.write_log(edit self) {
  // Whatever becomes of the log, nothing changes in what's known of any target.
  claim @has_same_targets(old self)

  until = Clock.monotonic() + log_time_per_round
  loop {
    // Sending comes first, so that remarks only pile up if the reader has no room for them.
    @log.send(until)
    if not @remarks.has_work() or Clock.monotonic() > until { return }
    match @remarks.take_turn(edit @log) {
      some(:caught_up(index)) => @processes.pause(index, :error, false)
      some(:complete(index)) => if @schedule.stages[index] is :done(finding) {
        log_class(edit @log, index, finding)
      }
      none => {}
    }
  }
}

// A plan that has ended counts until its remarks are out of the way, or those could pile up.
fn Runner.startable(self) -> Size? {
  if @is_machine_full or @remarks.plan_count() >= @options.jobs { return none }
  @schedule.startable()
}

fn Runner.time_to_wait(self) -> Duration {
  if @startable() is not none { return 0s }
  max(@next_due_at() - Clock.monotonic() + 1us, 0s)
}

fn Runner.next_due_at(self) -> MonotonicTime {
  var earliest = MonotonicTime.distant_future()
  for _, slot in @slots {
    if not slot.is_killed { earliest = min(earliest, slot.watch.due_at()) }
  }

  earliest
}

// Handles all that the overdue targets had done by `now`. One `wait` isn't enough, since the
// runtime learns of ready pipes a batch at a time. The other targets aren't waited for, or they
// could put off a kill.
fn Runner.catch_up(edit self, now: MonotonicTime) {
  _ = tasks.sleep(1ms)  // A target's end takes about this long to show.
  var reads = Map<Size, Int>()
  while @slots.any((index, slot) => slot.is_overdue(now) and @has_news(index, slot, reads)) {
    // This returns as soon as there's news, except for the end of a pipe, which gives no event.
    tasks.limit_waits(10ms, () => @processes.wait())
    while @processes.next() is some(event) {
      if event is :output(index, _) { reads.increment(index) }
      @handle(event)
    }
  }
}

fn Slot.is_overdue(self, now: MonotonicTime) -> Bool { not @is_killed and now > @watch.due_at() }

// Whether the target's output or its end is waiting to be handled. One read empties a pipe, and a
// second finds its end, so whatever is there after that is too new to count.
fn Runner.has_news(self, index: Size, slot: Slot, reads: Map<Size, Int>) -> Bool {
  if Net.is_open(slot.pipe) {
    return (reads.get(index) else 0) < 2 and Net.peek(slot.pipe) is :has_input
  }

  child = @processes.child(index) else return true
  Exec.has_ended(child)
}

fn Runner.launch(edit self, index: Size) {
  // A target is only started for a plan that hasn't run, and into a free slot.
  proved require index < @plans.size and @schedule.stages[index] is :waiting
  proved require @slots.size < @options.jobs

  claim target.start.calls.size <= 1
  claim before target.start(_, plan) { plan == old @plans[index] }

  plan = @plans[index]
  started = target.start(@options.simulator, plan)
  if started is :failed(:too_many | :busy) and not @slots.is_empty() {
    @log.add(:warn, "no room for another process yet", [
      ("plan", "{index}"),
      ("running", "{@slots.size}"),
    ])
    @is_machine_full = true
    return
  }

  pipe = match started {
    :started(child) => Exec.stream(child, :output) else panic("a target's output is piped")
    :not_runnable => fail CannotRun { index, reason: "it isn't a program" }
    :failed(cause) => fail CannotRun { index, reason: "{cause}" }
  }

  @schedule.start(index)
  if not @processes.add(index, started, stop: target.kill_at_once) { panic("a plan starts once") }
  @remarks.begin(index)
  @log.add(:info, "launched", [
    ("plan", "{index}"),
    ("fault", "{plan.fault.name}"),
    ("seed", "{plan.seed}"),
  ])
  limits = Limits { deadline: plan.deadline, slack: @options.slack, time_limit: plan.time_limit }
  @slots[index] = Slot {
    watch: Watch.new(limits, Clock.monotonic()),
    pipe,
    lines: streams.LineReader.new(max_line_bytes),
  }
}

fn Runner.handle(edit self, take event: children.Event<Size>) {
  // A plan keeps its slot until its target has ended, even if that was killed long before.
  claim every index, _ in old @slots {
    @slots.has(index) or (old event is :exited(ended, _) and ended == index)
  }

  // A remark is never a trace line, and moves no deadline or time limit.
  claim if old event is :error(_, _) { @has_same_targets(old self) }

  match take event {
    :output(index, bytes) => {
      edit slot = @slots.get(index) else panic("a running plan has a slot")
      slot.read(bytes, has_ended: false)
    }
    :error(index, bytes) => @queue_remarks(index, bytes)
    :exited(index, result) => {
      @remarks.end(index)
      @finish(index, result.status)
    }
    :writable(_) => panic("a target is sent no input")
  }
}

// No more is read until these bytes are logged or dropped, which bounds the memory. So a target may
// wait for this program, but never for the log's reader.
fn Runner.queue_remarks(edit self, index: Size, bytes: [u8]) {
  @remarks.add(index, bytes, edit @log)
  @processes.pause(index, :error, true)
}

fn Slot.read(edit self, take bytes: List<u8>, has_ended: Bool) {
  now = Clock.monotonic()
  loop {
    has_line = @lines.next_from_buffer(edit bytes, has_ended) catch streams.LineTooLong(_) {
      @watch.read(none, now)
      continue
    }

    if not has_line { return }
    @watch.read(trace.parse(@lines.line()), now)
  }
}

spec fn Slot.is_due_a_kill(self, now: MonotonicTime) -> Bool {
  not @is_killed and (@watch.must_kill() or now > @watch.due_at())
}

fn Runner.kill_overdue(edit self, now: MonotonicTime) {
  // Every target that's past a limit is killed, and no other.
  claim every index, slot in old @slots {
    if slot.is_due_a_kill(now) { Children<Size>.stop(_, index) called }
  }

  claim before Children<Size>.stop(_, index) {
    (old @slots).get(index) is some(slot) and slot.is_due_a_kill(now)
  }

  for index, edit slot in @slots {
    if slot.condemn_if_due(now) {
      @processes.stop(index)
      log_timeout(edit @log, @plans[index], slot.watch)
    }
  }
}

// Returns true if the target has to be killed now, and counts it as killed from then on.
fn Slot.condemn_if_due(edit self, now: MonotonicTime) -> Bool {
  claim result == (old self).is_due_a_kill(now)
  claim @watch.limits == old @watch.limits

  if @is_killed { return false }
  @watch.check_time(now)
  @is_killed = @watch.must_kill()
  @is_killed
}

fn Runner.finish(edit self, index: Size, status: exec.ExitStatus) {
  // What's recorded for this plan is what a watch found, from how the target really ended.
  claim before Watch.finding(_, ending) { ending_of(_, status) returned ending }
  claim before Schedule.finish(_, finished, finding) {
    finished == index and Watch.finding returned finding
  }

  ending = ending_of(index, status)
  var slot = @slots.swap_remove(index) else panic("a running plan has a slot")
  slot.read([], has_ended: true)

  // A target can pass its deadline by its timestamps and exit, before there's a chance to kill it.
  if not slot.is_killed and slot.watch.has_missed_deadline() {
    log_timeout(edit @log, @plans[index], slot.watch)
  }

  @schedule.finish(index, slot.watch.finding(ending))
  @is_machine_full = false
}

fn log_class(edit log: LogQueue, index: Size, finding: Finding) {
  log.add(:info, "classified", [
    ("plan", "{index}"),
    ("class", "{finding.class().name}"),
    ("reason", "{finding.reason()}"),
  ])
}

fn log_timeout(edit log: LogQueue, plan: Plan, watch: Watch) {
  if watch.has_missed_deadline() {
    log.add(:warn, "clock-hold timeout", [
      ("plan", "{plan.index}"),
      ("deadline", "{plan.deadline}"),
    ])
  } else {
    log.add(:warn, "time limit reached", [("plan", "{plan.index}"), ("limit", "{plan.time_limit}")])
  }
}

fn ending_of(index: Size, status: exec.ExitStatus) -> Ending {
  // Nothing else passes for a clean exit.
  claim (succeeds and result is :exited(0)) == (status is :exited(0))

  // Only a target that this program stopped passes for killed, and so for hung.
  claim (succeeds and result is :killed) == (status is :canceled)

  match status {
    :exited(code) => :exited(code)
    :killed(signal) => :signaled(signal)
    :needs_terminal => :wanted_terminal
    :canceled => :killed
    :failed(cause) => fail CannotRun { index, reason: "{cause}" }
    :not_runnable | :timed_out | :too_large => panic("the target started, and was given no limits")
  }
}
