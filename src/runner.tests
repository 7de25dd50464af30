import exec { FakeExec, FakeStreams, Script, ScriptStep, Scripts }
import sim
import ./campaign
import ./log_reader { FakeReader, LogReader, WritesToReader, open_standard_error }

with Exec, Scripts = FakeExec.new(), Net = FakeStreams.new(), LogReader = FakeReader {}

// The deadline is 100 ms, and the time limit is 5 s.
fn plans_for(entries: Str) -> List<Plan> {
  header = `{"seed": 1234567, "deadline_us": 100000, "time_limit_ms": 5000, "plans": [`
  campaign.parse(header + entries + "]}").plans
}

// Makes one plan for each script.
fn register(scripts: [Script]) -> List<Plan> {
  for script in scripts { Exec.register_once("/bin/target", script) }
  plans_for(scripts.map(_ => `{"fault": "stretch", "duration_us": 40}`).join(","))
}

fn run_scripts(scripts: [Script], jobs: Jobs = 1, slack: Duration = 0s) -> List<Finding> {
  run(register(scripts), Options { simulator: "/bin/target", jobs, slack })
}

fn prints(text: Str) -> Script { Script { steps: [:stdout(text)] } }

// Its timestamps show no fault, however long it really holds the clock.
fn stretches(time: Duration) -> Script {
  Script {
    steps: [:stdout("1 SCL 0\n"), :sleep(time), :stdout("2 SCL 1\n")],
    ignores_signals: true,
  }
}

test "the simulator is given the fault, its duration and the seed, a group and a pipe for remarks" {
  expect run_scripts([stretches(1ms)]) == [:bus_idle]
  expect Exec.calls == [["/bin/target", "stretch", "40", "6457827717110365317"]]
  expect Exec.start_settings[0].group is :tree(_)
  expect Exec.start_settings[0].error is :pipe
}

test "each target is given its own plan" {
  entries =
    `{"fault": "stuck_low"}, {"fault": "stuck_high", "duration_us": 7}, {"fault": "stretch"}`
  Exec.register("/bin/target", prints("1 SDA 1\n"))
  _ = run(plans_for(entries), Options { simulator: "/bin/target", jobs: 2, slack: 0s })
  expect Exec.calls == [
    ["/bin/target", "stuck_low", "forever", "6457827717110365317"],
    ["/bin/target", "stuck_high", "7", "3203168211198807973"],
    ["/bin/target", "stretch", "forever", "9817491932198370423"],
  ]
}

test "a silent target is killed at its deadline" {
  sim.set_max_delay(0ms)
  start = Clock.monotonic()
  expect run_scripts([stretches(1h)]) == [:held_clock_in_real_time]
  expect 100ms < Clock.monotonic() - start < 105ms
}

test "a hung target's group is killed before its slot starts another" {
  expect run_scripts([stretches(1h), stretches(1h), stretches(1ms)])
    == [:held_clock_in_real_time, :held_clock_in_real_time, :bus_idle]
  expect Exec.spawn.calls.size == 3

  // At each start, every earlier target's group has been killed, and then been seen to end.
  expect before Exec.spawn(_, _) {
    Exec.signal(kind: :kill, group: true).calls.size == Exec.spawn.calls.size
  }

  expect before Exec.spawn(_, _) {
    after Exec.signal(_, _, _) returned _ { Exec.wait returned :killed(9) }
  }
}

test "a target whose timestamps pass the deadline is killed without waiting" {
  start = Clock.monotonic()
  script = Script { steps: [:stdout("0 SCL 0\n100001 SCL 1\n"), :sleep(1h)] }
  expect run_scripts([script]) == [:held_clock_in_trace(2)]
  expect Clock.monotonic() - start < 100ms
}

test "a corrupted target runs on, and is hung if it then holds the clock" {
  script = Script {
    steps: [:stdout("9 SDA 0\n5 SDA 1\n"), :sleep(1s), :stdout("10 SCL 0\n"), :sleep(1h)],
  }

  expect run_scripts([script]) == [:held_clock_in_real_time]
}

test "chatter doesn't put off the deadline" {
  var steps = List<ScriptStep>()
  for at in 0..20 { steps += [:stdout("{at} SCL 0\n"), :sleep(30ms)] }
  expect run_scripts([Script { steps: steps + [:stdout("20 SCL 1\n")] }])
    == [:held_clock_in_real_time]
}

test "a remark is never a trace line" {
  scripts = [
    Script { steps: [:stdout("100 SCL 0\n500 SCL 1\n"), :stderr("7 SCL 0\n")] },
    Script { steps: [:stderr("100 SDA 0\n190 SDA 1\n")] },
    Script { steps: [:stdout("100 SCL 0\n"), :stderr("101 SCL 1\n"), :sleep(1h)] },
    Script {
      steps: [:stdout("1 SD"), :sleep(1s), :stderr("oops\n"), :sleep(1s), :stdout("A 1\n")],
    },
  ]
  expect run_scripts(scripts) == [:bus_idle, :no_trace, :held_clock_in_real_time, :bus_idle]
}

test "remarks don't put off a deadline or a time limit" {
  sim.set_max_delay(0ms)
  (printed, limit, finding) = each(
    ("1 SCL 0\n", 100ms, Finding.held_clock_in_real_time),
    ("1 SDA 1\n", 5s, Finding.outlasted_time_limit),
  )
  var steps: List<ScriptStep> = [:stdout(printed)]
  for _ in 0..200 { steps += [:stderr("spinning\n"), :sleep(limit / 100)] }
  start = Clock.monotonic()
  expect run_scripts([Script { steps }]) == [finding]
  expect limit < Clock.monotonic() - start < limit + 5ms
}

test "slack gives a slow target more real time" {
  expect run_scripts([stretches(250ms), stretches(350ms)], slack: 200ms)
    == [:bus_idle, :held_clock_in_real_time]
}

// It holds the clock for every other millisecond, and ends after about a second.
fn keeps_printing() -> Script {
  var steps = List<ScriptStep>()
  for at in 0..500 {
    steps += [:stdout("{at} SCL 0\n"), :sleep(1ms), :stdout("{at} SCL 1\n"), :sleep(1ms)]
  }

  Script { steps }
}

test "a healthy target that's printing while another is killed still recovers" {
  expect run_scripts([stretches(1h), keeps_printing(), stretches(1h), keeps_printing()], jobs: 3)
    == [:held_clock_in_real_time, :bus_idle, :held_clock_in_real_time, :bus_idle]
  expect Exec.signal(kind: :kill, group: true).calls.size == 2
}

test "a target that lets go just in time, while another is being killed, isn't blamed" {
  sim.set_max_delay(0ms)

  // Its last two lines come around the time of the other's kill.
  close_call = Script {
    steps: [
      :sleep(each(0..12) * 1ms),
      :stdout("1 SCL 0\n"),
      :sleep(98ms),
      :stdout("2 SDA 1\n"),
      :sleep(1ms),
      :stdout("3 SCL 1\n"),
      :sleep(1s),
    ],
  }

  // These print one after another meanwhile.
  others =
    List.filled_by(10, n => Script { steps: [:sleep(101ms + n * 1ms), :stdout("1 SDA 1\n")] })
  expect run_scripts([stretches(1h), close_call] + others, jobs: 12)
    == [Finding.held_clock_in_real_time] + List.filled(11, Finding.bus_idle)
}

test "a target that keeps printing doesn't put off another's kill" {
  sim.set_max_delay(0ms)
  plans = register([stretches(1h), keeps_printing()])
  (found, _) = tasks.all(
    () => run(plans, Options { simulator: "/bin/target", jobs: 2, slack: 0s }),
    () => {
      _ = tasks.sleep(110ms)
      expect Exec.wait returned :killed(9)
    },
  )

  expect found == [:held_clock_in_real_time, :bus_idle]
}

test "a target that lets go too late is hung, though others print one after another" {
  sim.set_max_delay(0ms)
  others =
    List.filled_by(60, n => Script { steps: [:sleep(100ms + n * 1ms), :stdout("1 SDA 1\n")] })
  expect run_scripts([stretches(150ms)] + others, jobs: 61)
    == [Finding.held_clock_in_real_time] + List.filled(60, Finding.bus_idle)
}

test "a target that never ends is killed at the time limit" {
  expect run_scripts([Script { steps: [:stdout("1 SDA 0\n"), :sleep(1h)] }])
    == [:outlasted_time_limit]
}

test "the time limit counts from a target's own start, and has no slack" {
  sim.set_max_delay(0ms)
  scripts =
    [4990ms, 4990ms, 5010ms].map(time => Script { steps: [:stdout("1 SDA 1\n"), :sleep(time)] })
  expect run_scripts(scripts, slack: 1s) == [:bus_idle, :bus_idle, :outlasted_time_limit]
}

test "a line may come in pieces, end in CR LF, or have no ending" {
  script = Script { steps: [:stdout("1 SC"), :sleep(1s), :stdout("L 0\r\n2 SCL 1")] }
  expect run_scripts([script]) == [:bus_idle]
}

test "a line that's too long is unreadable, and the lines after it still count" {
  babble = "x".repeat(100_000)
  scripts = [prints("1 SDA 1\n{babble}"), prints("{babble}\n5 SDA 0\n4 SDA 1\n")]
  expect run_scripts(scripts) == [:unreadable(2), :went_backward(3)]
}

test "a line may have 4,096 bytes with its ending, and no more" {
  ending = each("\n", "\r\n", "")
  scripts = [4096, 4097].map(size => prints("1 SDA 1{ending}".pad_start(size)))
  expect run_scripts(scripts) == [:bus_idle, :unreadable(1)]
}

test "a blank line is unreadable" {
  expect run_scripts([prints("1 SDA 1\n\n2 SDA 1\n")]) == [:unreadable(2)]
}

test "a silent target doesn't hold up the next one's start" {
  start = Clock.monotonic()
  script = Script { steps: [:sleep(1s), :stdout("1 SDA 1\n")] }
  expect run_scripts(List.filled(3, script), jobs: 3) == List.filled(3, Finding.bus_idle)
  expect Clock.monotonic() - start < 2s
}

test "the slots are all used, and no more" {
  start = Clock.monotonic()
  script = Script { steps: [:stdout("1 SDA 1\n"), :sleep(1s)] }
  expect run_scripts(List.filled(7, script), jobs: 3) == List.filled(7, Finding.bus_idle)
  expect 3s <= Clock.monotonic() - start < 4s
}

type Behavior = recovers | hangs | goes_backward | crashes

fn Behavior.script(self) -> Script {
  match self {
    :recovers => stretches(20ms)
    :hangs => stretches(1h)
    :goes_backward => prints("2 SDA 0\n1 SDA 1\n")
    :crashes => Script { steps: [:sleep(150ms)], code: 3 }
  }
}

table expected(behavior: Behavior) -> Finding {
  :recovers      => :bus_idle
  :hangs         => :held_clock_in_real_time
  :goes_backward => :went_backward(2)
  :crashes       => :exit_code(3)
}

type FewJobs = Int where 1 <= it <= 8

test "targets that run together don't affect each other's findings" (
  behaviors: List<Behavior>,
  jobs: FewJobs,
) {
  expect run_scripts(behaviors.map(behavior => behavior.script()), jobs)
    == behaviors.map(behavior => expected(behavior))
  expect Exec.calls.size == behaviors.size
}

type Crowd = Int where 0 <= it <= 40
type Neighbor = prints_once | babbles | ends | hangs | babbles_and_hangs

// It does nothing until `at`.
fn Neighbor.script(self, at: Duration) -> Script {
  var babble = List<ScriptStep>()
  for _ in 0..30 { babble += [:stdout("1 SDA 1\n"), :sleep(1ms)] }
  steps: List<ScriptStep> = match self {
    :prints_once => [:sleep(at), :stdout("1 SDA 1\n"), :sleep(1s)]
    :babbles => [ScriptStep.sleep(at)] + babble
    :ends => [:sleep(at)]
    :hangs => [:sleep(at - 100ms), :stdout("1 SCL 0\n"), :sleep(1h)]
    :babbles_and_hangs =>
      [ScriptStep.sleep(at - 100ms), :stdout("1 SCL 0\n"), :sleep(90ms)] + babble + [:sleep(1h)]
  }

  Script { steps }
}

// The neighbors act a millisecond apart, from the deadline on.
test "whatever its neighbors do, a target's own hold decides whether it's hung" (
  crowd: Crowd,
  others: List<Neighbor>,
) {
  sim.set_max_delay(0ms)
  kinds = [each(Neighbor.all)] + others
  neighbors = List.filled_by(crowd, n => kinds[n % kinds.size].script(100ms + n * 1ms))
  (held, finding) = each((99ms, Finding.bus_idle), (105ms, Finding.held_clock_in_real_time))
  expect run_scripts([stretches(held)] + neighbors, jobs: crowd + 1)[0] == finding
}

fn pause_reader(time: Duration) {
  open_standard_error()
  LogReader.resumes_at = Clock.monotonic() + time
}

test "the log goes on as soon as its reader does, without polling" with Net = WritesToReader {} {
  sim.set_max_delay(0ms)
  pause_reader(2005ms)
  lasts = each(0s, 4s)
  plans = register([Script { steps: [:stdout("1 SDA 1\n"), :sleep(lasts)] }])
  _ = tasks.all(
    () => run(plans, Options { simulator: "/bin/target", jobs: 1, slack: 0s }),
    () => {
      _ = tasks.sleep(2007ms)
      expect LogReader.received.starts_with("info: launched")
    },
  )

  expect LogReader.received.utf8_lossy().lines().size == 2
  expect LogReader.receive.calls.size < 20
}

test "targets are started, killed and classified while nobody reads the log"
    with Net = WritesToReader {} {
  pause_reader(1h)
  plans = register([stretches(1h), stretches(1ms), stretches(1h)])
  (found, _) = tasks.all(
    () => run(plans, Options { simulator: "/bin/target", jobs: 1, slack: 0s }),
    () => {
      _ = tasks.sleep(1s)
      expect Exec.calls.size == 3 and Exec.signal(kind: :kill, group: true).calls.size == 2
    },
  )

  expect found == [:held_clock_in_real_time, :bus_idle, :held_clock_in_real_time]
}

type Reader = keeps_up | takes_little | pauses | quits | pauses_and_quits
data Talker { behavior: Behavior, remarks: u8, last_words: Bool }

test "whatever the log's reader does, each plan has the same finding and its own remarks" (
  talkers: List<Talker>,
  jobs: FewJobs,
  reader: Reader,
) with Net = WritesToReader {} {
  pause_reader(if reader is :pauses | :pauses_and_quits { 10s } else { 0s })
  LogReader.has_quit = reader is :quits | :pauses_and_quits
  if reader is :takes_little { LogReader.max_write_bytes = 1000 }
  var scripts = List<Script>(), expected_remarks = List<List<Text>>()
  for index, talker in talkers {
    texts = List.filled_by(talker.remarks, n => "{index}.{n}")
    written = texts.join("\n") + if talker.last_words or texts.is_empty() { "" } else { "\n" }
    script = talker.behavior.script()
    scripts.push(Script { ..script, steps: [ScriptStep.stderr(written)] + script.steps })
    expected_remarks.push(texts.map(text => "info: remark plan={index} text=\"{text}\""))
  }

  expect run_scripts(scripts, jobs) == talkers.map(talker => expected(talker.behavior))
  if LogReader.has_quit { return }
  log = LogReader.received.utf8_lossy()
  var logged = List.filled(talkers.size, List<Text>())
  for line in log.lines().filter(line => line.starts_with("info:")) {
    plan = line.words().get(2)?.trim_prefix("plan=").to_int() else panic("each line names its plan")
    logged[plan].push(line)
  }

  for index, lines in logged {
    expect lines[0].starts_with("info: launched")
    expect lines[1..lines.size - 1] == expected_remarks[index]
    expect lines[lines.size - 1].starts_with("info: classified")
  }
}

test "a campaign that has to stop kills its targets, and still logs what they wrote"
    with Net = WritesToReader {} {
  sim.set_max_delay(0ms)
  open_standard_error()
  plans = register([
    Script { steps: [:stderr("one\ntwo"), :sleep(1h)] },
    Script { steps: [:stdout("1 SDA 1\n"), :sleep(1s)] },
    Script { runnable: false },
  ])
  start = Clock.monotonic()
  expect run(plans, Options { simulator: "/bin/target", jobs: 2, slack: 0s }) fails CannotRun {
    index: 2,
    ..,
  }

  expect Clock.monotonic() - start < 2s
  log = LogReader.received.utf8_lossy()
  expect log.lines().filter(line => not line.contains("launched")) == [
    `info: remark plan=0 text="one"`,
    `info: classified plan=1 class="recovered" reason="left the bus idle"`,
    `info: remark plan=0 text="two"`,
  ]
}

test "a target whose ending is unknown stops the campaign, after its remarks"
    with Net = WritesToReader {} {
  pause_reader(1s)
  Exec.wait.answer_next(:closed)
  expect run_scripts([Script { steps: [:stderr("bye")] }]) fails CannotRun { index: 0, .. }
  expect LogReader.received.ends_with("info: remark plan=0 text=\"bye\"\n")
}

fn runner_for(plans: [Plan]) -> Runner {
  Runner {
    options: Options { simulator: "/bin/target", jobs: 1, slack: 0s },
    plans,
    schedule: Schedule.new(plans.size, jobs: 1),
    slots: Map(),
    processes: Children<Size>.new(max_queued_bytes: 0),
    remarks: RemarkLog.new(),
    log: LogQueue.new(),
  }
}

test "a log that always has room loses no remark, however slow each write"
    with Net = WritesToReader {} {
  open_standard_error()
  LogReader.write_time = 2ms
  plans = plans_for("")
  var runner = runner_for(plans)
  runner.remarks.begin(0)
  for _ in 0..10 {
    runner.queue_remarks(0, "\u{1}".repeat(150 * 4096) + "\n")  // That's 2.4 MB of log.
    while runner.remarks.has_work() {
      start = Clock.monotonic()
      runner.write_log()
      expect Clock.monotonic() - start < 5ms
    }
  }

  runner.log.flush()
  expect LogReader.received.count(byte => byte == '\n') == 1500
}

// Holds up the loop for `stall`, once it has read the first line of the only target.
fn run_with_stall(script: Script, stall: Duration) -> Finding {
  plans = register([script])
  var runner = runner_for(plans)
  runner.run_round()
  _ = tasks.sleep(stall)
  while not runner.schedule.is_done() { runner.run_round() }
  runner.schedule.findings()[0]
}

test "what a target did while the loop was held up counts before it's blamed" {
  filler = "1 SDA 1\n".repeat(each(0, 8191, 8192))  // 8,192 of these lines fill one read.
  (last_line, lingers, code, stall, finding) = each(
    ("2 SCL 1\n", 2s, 0, 1s, Finding.bus_idle),
    ("2 SCL 1\n", 0s, 0, 10s, Finding.bus_idle),
    ("2 SCL 1", 0s, 0, 10s, Finding.bus_idle),
    ("", 0s, 3, 10s, Finding.exit_code(3)),
    ("", 1h, 0, 1s, Finding.held_clock_in_real_time),
  )
  steps: List<ScriptStep> = [
    :stdout("1 SCL 0\n"),
    :sleep(50ms),
    :stdout(filler + last_line),
    :sleep(lingers),
  ]
  expect run_with_stall(Script { steps, code }, stall) == finding
}

test "a kill doesn't wait for the end of a flood of output" {
  flood = "1 SDA 1\n".repeat(100_000) + "999999 SDA 1\n"
  script = Script { steps: [:stdout("1 SCL 0\n"), :sleep(50ms), :stdout(flood), :sleep(1h)] }
  expect run_with_stall(script, 1s) == :held_clock_in_real_time
}

test "a target whose deadline passes during another's kill has its own pipe read first" {
  sim.set_max_delay(0ms)
  script = Script { steps: [ScriptStep.sleep(each(0..6) * 1ms)] + stretches(100ms).steps }
  expect run_scripts([stretches(1h), script], jobs: 2) == [:held_clock_in_real_time, :bus_idle]
}

test "a target that crashes as its deadline passes has a millisecond for that to show" {
  sim.set_max_delay(0ms)
  script = Script { steps: [:stdout("1 SCL 0\n"), :sleep(each(100ms, 101ms, 102ms))], code: 3 }

  expect run_scripts([script]) == [:exit_code(3)]
}

test "a target that's ended by a signal has crashed, however good its trace" {
  Exec.wait.answer_next(:killed(11))
  expect run_scripts([prints("1 SDA 1\n")]) == [:signal(11)]
}

test "an ending that the system couldn't report isn't a plan's class" {
  expect ending_of(3, :failed(:other)) fails CannotRun { index: 3, .. }
}

test "a simulator that can't be run stops the campaign" {
  expect run_scripts([Script { runnable: false }]) fails CannotRun { index: 0, .. }
}

test "a start that the system has no room for waits until a target ends" {
  plans = register([stretches(50ms), stretches(50ms)])
  (found, _) = tasks.all(
    () => run(plans, Options { simulator: "/bin/target", jobs: 2, slack: 0s }),
    () => {
      while Exec.spawn never called { _ = tasks.sleep(1ms) }
      Exec.spawn.answer_next(:failed(each(:too_many, :busy)))
    },
  )

  expect found == [:bus_idle, :bus_idle]
  expect Exec.spawn.calls.size == 3
  expect before Exec.spawn(_, _) { Exec.spawn.calls.size < 2 or Exec.wait returned :exited(0) }
}

test "with no target to wait for, a refused start stops the campaign" {
  Exec.spawn.answer_next(:failed(:too_many))
  expect run_scripts([stretches(1ms)]) fails CannotRun { index: 0, .. }
}

fn expect_no_false_recovery(hung: Script, except: [sim.FaultKind]) {
  behaviors: List<Behavior> = [:hangs, :recovers, :goes_backward, :crashes]
  plans = register([hung] + behaviors[1..].map(behavior => behavior.script()))
  simulate(except: except, () => {
    // A start may fail, which rightly stops the campaign.
    found = run(plans, Options {
      simulator: "/bin/target",
      jobs: 2,
      slack: 0s,
    }) catch CannotRun(_) {
      return
    }

    expect found.size == 4
    for index, finding in found {
      if finding.class() is :recovered { expect behaviors[index] is :recovers }
    }
  })
}

// A wait that arrives late can block the fake, and so a start, until the target next does
// something. That holds the loop up for all of a stretch, which then looks like a short one (see
// NOTES.md).
test "whatever happens to the processes, the campaign ends and no fault passes for a recovery" {
  expect_no_false_recovery(stretches(1h), except: [:late_request])
}

test "that's so even with late requests, if the hung target never lets go" {
  expect_no_false_recovery(Script { steps: [:stdout("1 SCL 0\n"), :sleep(1h)] }, except: [])
}
