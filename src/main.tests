// These tests run the real main on a simulated machine.
import exec { Script, ScriptStep }
import sim
import server/scenarios { CommandResult, run_command, start_command }

with scenarios

const command = "c.json --simulator /bin/target"

fn with_plans(plans: Str, scene: fn()) {
  header = `{"seed": 1234567, "deadline_us": 100000, "time_limit_ms": 5000, "plans": [`
  scenarios.run(main, autostart: false, files: [("c.json", header + plans + "]}")], () => {
    Exec.only_scripts = true
    Exec.register("/bin/target", Script { steps: [:stdout("1 SCL 0\n41 SCL 1\n")] }, ["40"])
    Exec.register("/bin/target", Script { steps: [:stdout("1 SCL 0\n"), :sleep(1h)] }, ["forever"])
    Exec.register("/bin/target", Script { steps: [:stdout("2 SDA 0\n1 SDA 1\n")] }, ["stuck_low"])
    Exec.register("/bin/target", Script { code: 3 }, ["stuck_high"])
    scene()
  })
}

const short_stretch = `{"fault": "stretch", "duration_us": 40}`

const one_of_each = `{"fault": "stretch"}, {"fault": "stretch", "duration_us": 40}, `
  + `{"fault": "stuck_low", "duration_us": 7}, {"fault": "stuck_high", "duration_us": 7}`

test "the report has every plan in order, however many run at once" {
  jobs = each(1, 4)
  with_plans(one_of_each, () => {
    result = run_command("{command} --jobs {jobs}")
    expect result.exit_code == 1
    expect result.stdout == """
      plan  fault       duration_us  seed                 class      reason
      0     stretch     forever      6457827717110365317  hung       held the clock low past its deadline, in real time
      1     stretch     40           3203168211198807973  recovered  left the bus idle
      2     stuck_low   7            9817491932198370423  corrupted  line 2's timestamp is earlier than the previous line's
      3     stuck_high  7            4593380528125082431  crashed    exited with code 3

      4 plans: 1 recovered, 1 corrupted, 1 hung, 1 crashed

      """
  })
}

test "each launch, timeout and class is logged" {
  with_plans(
    `{"fault": "stretch"}, {"fault": "stretch", "duration_us": 40, "deadline_us": 39}, {"fault": "stretch", "duration_us": 9}`,
    () => {
      Exec.register("/bin/target", Script { steps: [:sleep(1h)] }, ["9"])
      expect run_command("{command} --jobs 1").stderr == """
        info: launched plan=0 fault="stretch" seed=6457827717110365317
        warn: clock-hold timeout plan=0 deadline=100ms
        info: classified plan=0 class="hung" reason="held the clock low past its deadline, in real time"
        info: launched plan=1 fault="stretch" seed=3203168211198807973
        warn: clock-hold timeout plan=1 deadline=0.039ms
        info: classified plan=1 class="hung" reason="held the clock low past its deadline, by line 2's timestamp"
        info: launched plan=2 fault="stretch" seed=9817491932198370423
        warn: time limit reached plan=2 limit=5s
        info: classified plan=2 class="hung" reason="was still running at the time limit"

        """
    },
  )
}

test "the exit code is 0 if every plan recovered, or there are none" {
  with_plans(each(short_stretch, ""), () => { expect run_command(command).exit_code == 0 })
}

// Its duration chooses the script that a test registers for "9".
const custom = `{"fault": "stretch", "duration_us": 9}`

test "a plan's remarks are logged between its launch and its class, down to its last words" {
  (last_step, verdict) = each(
    (ScriptStep.sleep(1ms), `class="crashed" reason="exited with code 70"`),
    (ScriptStep.sleep(1h), `class="hung" reason="was still running at the time limit"`),
  )
  with_plans("{short_stretch}, {custom}", () => {
    steps: List<ScriptStep> = [
      :stderr("sim: \"a\"\t\u{1b}\n\n42\r\nwatch"),
      :sleep(1ms),
      :stderr("dog"),
      last_step,
    ]
    Exec.register("/bin/target", Script { steps, code: 70 }, ["9"])
    log = run_command("{command} --jobs 1").stderr
    expect log.lines().filter(line => line.starts_with("info:"))[2..] == [
      `info: launched plan=1 fault="stretch" seed=3203168211198807973`,
      `info: remark plan=1 text="sim: \x22a\x22\x09\x1b"`,
      `info: remark plan=1 text=""`,
      `info: remark plan=1 text="42"`,
      `info: remark plan=1 text="watchdog"`,
      "info: classified plan=1 {verdict}",
    ]
  })
}

test "a long remark is logged in full, in pieces of 4,096 bytes" {
  with_plans(custom, () => {
    steps: List<ScriptStep> = [
      :stdout("100 SCL 0\n"),
      :stderr("x".repeat(200_000)),
      :stdout("500 SCL 1\n"),
      :stderr("\nfinished\n"),
    ]
    Exec.register("/bin/target", Script { steps }, ["9"])
    result = run_command(command)
    texts = List.filled(48, "x".repeat(4096)) + ["x".repeat(3392), "finished"]
    expect result.exit_code == 0
    expect result.stderr.lines().filter(line => line.contains("remark")).map(line => copy line)
      == texts.map(text => "info: remark plan=0 text=\"{text}\"")
  })
}

test "one plan that didn't recover makes the exit code 1" {
  other = each(
    `{"fault": "stretch"}`,
    `{"fault": "stuck_low", "duration_us": 7}`,
    `{"fault": "stuck_high", "duration_us": 7}`,
  )
  with_plans("{short_stretch}, {other}, {short_stretch}", () => {
    expect run_command(command).exit_code == 1
  })
}

test "the report gives each cause its class and its reason" {
  (printed, verdict) = each(
    ("", "corrupted  printed no trace"),
    ("1 SCL 0\n", "corrupted  left the clock low"),
    ("1 SDA 0\n", "corrupted  left the data line low"),
    ("1 SDA 1\n2 BYTE a5 ff\n", "corrupted  line 2's byte was seen wrong"),
    ("1 SDA 1\nhello\n", "corrupted  line 2 isn't a trace line"),
  )
  with_plans(custom, () => {
    Exec.register("/bin/target", Script { steps: [:stdout(printed)] }, ["9"])
    expect run_command(command).stdout.lines()[1].ends_with(verdict)
  })
}

test "--slack is added to the deadline in real time, and is 0 by default" {
  (option, held, class) = each(
    ("", 98ms, "recovered"),
    ("", 105ms, "hung"),
    ("--slack 200ms", 298ms, "recovered"),
    ("--slack 200ms", 305ms, "hung"),
  )
  with_plans(custom, () => {
    sim.set_max_delay(0ms)
    script = Script { steps: [:stdout("1 SCL 0\n"), :sleep(held), :stdout("2 SCL 1\n")] }
    Exec.register("/bin/target", script, ["9"])
    expect run_command("{command} {option}").stdout.contains("1 {class}")
  })
}

test "--slack isn't added to the deadline for timestamps" {
  with_plans(`{"fault": "stretch", "duration_us": 40, "deadline_us": 39}`, () => {
    expect run_command("{command} --slack 1s").stdout.contains("by line 2's timestamp")
  })
}

test "as many targets run at once as --jobs says, which is 4 by default" {
  (option, jobs) = each(("", 4), ("--jobs 1", 1), ("--jobs 7", 7), ("-j 2", 2))
  with_plans(List.filled(9, custom).join(","), () => {
    Exec.register("/bin/target", Script { steps: [:stdout("1 SDA 1\n"), :sleep(1s)] }, ["9"])
    process = start_command("{command} {option}")

    // Each target takes a second, so they start in batches.
    scenarios.wait(500ms)
    expect Exec.calls.size == jobs
    scenarios.wait(1s)
    expect Exec.calls.size == min(2 * jobs, 9)
    expect process.wait_for_exit(1m) == 0
  })
}

test "a mistake in the campaign is reported before any target starts" {
  with_plans(short_stretch + `, {"fault": "melt"}`, () => {
    expect run_command(command) == CommandResult {
      exit_code: 2,
      stderr: "stuckbus: c.json: \"plans[1].fault\": must be stretch, stuck_low or stuck_high\n",
    }

    expect Exec.calls.is_empty()
  })
}

test "a missing file or a bad option gives no report" {
  with_plans(short_stretch, () => {
    expect run_command("x.json --simulator /bin/target")
      == CommandResult { exit_code: 2, stderr: "stuckbus: \"x.json\": no such file or folder\n" }
    expect run_command("c.json --simulator /bin/none") == CommandResult {
      exit_code: 2,
      stderr: "stuckbus: can't run /bin/none for plan 0: no such file or folder\n",
    }

    for option in ["--jobs 0", "--slack=-1s"] {
      expect run_command("{command} {option}") is CommandResult { exit_code: 2, stdout: "", .. }
    }
  })
}

test "a report that can't be written has its own exit code" {
  with_plans(short_stretch, () => {
    process = start_command(command)
    process.close_output()
    expect process.wait_for_exit(1m) == 3
  })
}

test "what's expected decides the exit code, and changes nothing in the log" {
  (entry, class) = each(
    (`{"fault": "stretch", "duration_us": 40`, "recovered"),
    (`{"fault": "stuck_low", "duration_us": 7`, "corrupted"),
    (`{"fault": "stretch"`, "hung"),
    (`{"fault": "stuck_high", "duration_us": 7`, "crashed"),
  )
  expected = each(
    `["recovered"]`,
    `["hung"]`,
    `["crashed", "corrupted"]`,
    `["crashed", "hung", "corrupted", "recovered"]`,
  )
  with_plans("{short_stretch}, {entry}}", () => {
    plain = run_command("{command} --jobs 1")
    file = scenarios.read_file("c.json") else panic("the campaign was written")
    scenarios.write_file("c.json", file.replace("}]", ", \"expect\": {expected}}]"))
    result = run_command("{command} --jobs 1")
    unexpected = if expected.contains(class) { 0 } else { 1 }
    expect result.exit_code == unexpected
    expect result.stderr == plain.stderr
    expect result.stdout.lines()[4] == "{plain.stdout.lines()[4]}; {unexpected} unexpected"
  })
}

// Each plan's target follows the script that `target` gives for it.
fn run_campaign(
  seed: u64,
  deadline_us: Int,
  entries: [Str],
  options: Str,
  target: fn(campaign.Plan) -> Script,
) -> CommandResult {
  source = "\{\"seed\": {seed}, \"deadline_us\": {deadline_us}, \"time_limit_ms\": 5000, "
    + "\"plans\": [{entries.join(", ")}]}"
  var result = CommandResult {}
  scenarios.run(main, autostart: false, files: [("c.json", source)], () => {
    for plan in campaign.parse(source).plans { Exec.register_once("/bin/target", target(plan)) }
    result = run_command("{command} {options}")
  })

  result
}

// It crashes if the data line is stuck for over 1,000 us.
fn plain_target(plan: campaign.Plan) -> Script {
  match (plan.fault, plan.duration_us) {
    (:stretch, none) => Script { steps: [:stdout("100 SCL 0\n"), :sleep(1m)] }
    (:stretch, some(micros)) => Script { steps: [:stdout("100 SCL 0\n{100 + micros} SCL 1\n")] }
    (_, some(micros)) if micros <= 1000 => Script {
      steps: [:stdout("100 SDA 0\n{100 + micros} SDA 1\n")],
    }
    else => Script { steps: [:stdout("100 SDA 0\n")], code: 70 }
  }
}

test "a sweep or a repeat has a row for each of its plans" {
  entries = [
    `{"fault": "stretch", "sweep_us": {"from": 100, "to": 1100, "step": 300}, "repeat": 2, "deadline_us": 700}`,
    `{"fault": "stuck_low", "repeat": 2}`,
    `{"fault": "stretch", "sweep_us": {"from": 900, "to": 900, "step": 50}}`,
  ]
  result = run_campaign(seed: 7, deadline_us: 25000, entries, "--slack 3s", plain_target)
  expect result.exit_code == 1
  expect result.stdout == """
    plan  fault      duration_us  seed                  class      reason
    0     stretch    100          7191089600892374487   recovered  left the bus idle
    1     stretch    100          309689372594955804    recovered  left the bus idle
    2     stretch    400          16616101746815609346  recovered  left the bus idle
    3     stretch    400          10753165928301472203  recovered  left the bus idle
    4     stretch    700          8346079845500723674   recovered  left the bus idle
    5     stretch    700          4601199455465548305   recovered  left the bus idle
    6     stretch    1000         8632209307422871798   hung       held the clock low past its deadline, by line 2's timestamp
    7     stretch    1000         6051947643683389182   hung       held the clock low past its deadline, by line 2's timestamp
    8     stuck_low  forever      2476628477891077985   crashed    exited with code 70
    9     stuck_low  forever      7621113624420504425   crashed    exited with code 70
    10    stretch    900          1910343844960271083   recovered  left the bus idle

    11 plans: 7 recovered, 0 corrupted, 2 hung, 2 crashed

    """
}

test "an unexpected plan's reason says what its entry expected, if it has `expect`" {
  entries = [
    `{"fault": "stretch", "duration_us": 400, "expect": ["crashed", "hung"]}`,
    `{"fault": "stuck_low", "duration_us": 5000}`,
    `{"fault": "stuck_low", "sweep_us": {"from": 1000, "to": 1001, "step": 1}, "expect": ["recovered"]}`,
    `{"fault": "stretch", "duration_us": 25001, "expect": ["hung"]}`,
  ]
  result = run_campaign(seed: 9, deadline_us: 25000, entries, "--slack 3s", plain_target)
  expect result.exit_code == 1
  expect result.stdout == """
    plan  fault      duration_us  seed                  class      reason
    0     stretch    400          12587370737594032228  recovered  left the bus idle (expected hung or crashed)
    1     stuck_low  5000         13847876567842155106  crashed    exited with code 70
    2     stuck_low  1000         4894335158745139638   recovered  left the bus idle
    3     stuck_low  1001         14477257330446655584  crashed    exited with code 70 (expected recovered)
    4     stretch    25001        4843255778055325601   hung       held the clock low past its deadline, by line 2's timestamp

    5 plans: 2 recovered, 0 corrupted, 1 hung, 2 crashed; 3 unexpected

    """
}

test "a campaign with too many plans or a repeated name is refused before any target starts" {
  clock = `{"name": "clock", "fault": "stretch", "duration_us": 400}`
  huge = `{"fault": "stretch", "sweep_us": {"from": 1, "to": 1000000000000000, "step": 1}, `
    + `"repeat": 1000000000000000}`
  (entry, message) = each(
    (huge, `"plans": can't stand for over 1000000 plans`),
    (clock, `"plans[1].name": is also the name of plans[0]`),
  )
  with_plans("{clock}, {entry}", () => {
    expect run_command(command)
      == CommandResult { exit_code: 2, stderr: "stuckbus: c.json: {message}\n" }

    expect Exec.calls.is_empty()
  })
}

test "a summary with no unexpected plan has no table of plans" {
  entries = [
    `{"name": "never_lets-go", "fault": "stretch", "expect": ["hung"]}`,
    `{"fault": "stuck_low", "sweep_us": {"from": 500, "to": 1500, "step": 500}, "expect": ["crashed", "recovered"]}`,
    `{"fault": "stretch", "duration_us": 400}`,
  ]
  result = run_campaign(seed: 8, deadline_us: 25000, entries, "--slack 1s --summary", plain_target)
  expect result.exit_code == 0
  expect result.stdout == """
    entry          fault      duration_us  recovered  corrupted  hung  crashed  unexpected
    never_lets-go  stretch    forever      0          0          1     0        0
    #1             stuck_low  500-1000     2          0          0     0        0
    #1             stuck_low  1500         0          0          0     1        0
    #2             stretch    400          1          0          0     0        0

    5 plans: 3 recovered, 0 corrupted, 1 hung, 1 crashed; 0 unexpected

    """
}

// It takes 200 us longer with an odd seed.
fn uneven_target(plan: campaign.Plan) -> Script {
  late = if plan.seed % 2 == 1 { 200 } else { 0 }
  plain_target(campaign.Plan { ..plan, duration_us: plan.duration_us.map(micros => micros + late) })
}

test "a summary shows where the classes change, and lists the unexpected plans" {
  entries = [
    `{"name": "clock", "fault": "stretch", "sweep_us": {"from": 100, "to": 1100, "step": 300}, "repeat": 2}`,
  ]
  result = run_campaign(seed: 13, deadline_us: 800, entries, "--slack 3s --summary", uneven_target)
  expect result.exit_code == 1
  expect result.stdout == """
    entry  fault    duration_us  recovered  corrupted  hung  crashed  unexpected
    clock  stretch  100-400      4          0          0     0        0
    clock  stretch  700          1          0          1     0        1
    clock  stretch  1000         0          0          2     0        2

    plan  fault    duration_us  seed                  class  reason
    4     stretch  700          15063182406006667107  hung   held the clock low past its deadline, by line 2's timestamp
    6     stretch  1000         13390128619908158103  hung   held the clock low past its deadline, by line 2's timestamp
    7     stretch  1000         7257335845043740244   hung   held the clock low past its deadline, by line 2's timestamp

    8 plans: 5 recovered, 0 corrupted, 3 hung, 0 crashed

    """
}

fn patchy_target(plan: campaign.Plan) -> Script {
  match plan.duration_us {
    some(20) => Script { steps: [:stdout("100 BYTE a5 ff\n")] }
    some(30) => Script { steps: [:stdout("100 SDA 0\n")] }
    some(50 | 60) if plan.seed % 2 == 1 => Script { code: 70 }
    else => Script { steps: [:stdout("100 BYTE ff ff\n")] }
  }
}

test "neighbors with the same classes share a row, whatever the counts or reasons" {
  entries = [
    `{"name": "data", "fault": "stuck_high", "sweep_us": {"from": 10, "to": 70, "step": 10}, "repeat": 3, "expect": ["corrupted", "recovered"]}`,
    `{"fault": "stuck_high", "sweep_us": {"from": 80, "to": 90, "step": 10}}`,
  ]
  result =
    run_campaign(seed: 23, deadline_us: 25000, entries, "--slack 3s --summary", patchy_target)
  expect result.exit_code == 1
  expect result.stdout == """
    entry  fault       duration_us  recovered  corrupted  hung  crashed  unexpected
    data   stuck_high  10           3          0          0     0        0
    data   stuck_high  20-30        0          6          0     0        0
    data   stuck_high  40           3          0          0     0        0
    data   stuck_high  50-60        3          0          0     3        3
    data   stuck_high  70           3          0          0     0        0
    #1     stuck_high  80-90        2          0          0     0        0

    plan  fault       duration_us  seed                  class    reason
    13    stuck_high  50           14795561594853307273  crashed  exited with code 70 (expected recovered or corrupted)
    16    stuck_high  60           10097138676026323237  crashed  exited with code 70 (expected recovered or corrupted)
    17    stuck_high  60           9573315450587234343   crashed  exited with code 70 (expected recovered or corrupted)

    23 plans: 14 recovered, 6 corrupted, 0 hung, 3 crashed; 3 unexpected

    """
}

test "a sweep of 1000 plans that all recover has one row" {
  entries = [`{"fault": "stretch", "sweep_us": {"from": 1, "to": 250, "step": 1}, "repeat": 4}`]
  result = run_campaign(seed: 12, deadline_us: 25000, entries, "--slack 3s --summary", plain_target)
  expect result.exit_code == 0
  expect result.stdout == """
    entry  fault    duration_us  recovered  corrupted  hung  crashed  unexpected
    #0     stretch  1-250        1000       0          0     0        0

    1000 plans: 1000 recovered, 0 corrupted, 0 hung, 0 crashed

    """
}

test "a campaign with no plans has an empty summary" {
  with_plans("", () => {
    expect run_command("{command} --summary") == CommandResult {
      stdout: "entry  fault  duration_us  recovered  corrupted  hung  crashed  unexpected\n\n"
        + "0 plans: 0 recovered, 0 corrupted, 0 hung, 0 crashed\n",
    }
  })
}

const dropped_byte =
  `{"name": "dropped-byte", "fault": "stretch", "duration_us": 1000, "seed": 11678959366368087537}`

// It drops a byte with one seed.
fn dropping_target(plan: campaign.Plan) -> Script {
  micros = plan.duration_text()
  seen = if plan.seed == 11_678_959_366_368_087_537 { "ff" } else { "a5" }
  Script { steps: [:stdout("0 SCL 0\n{micros} SCL 1\n{micros} BYTE a5 {seen}\n")] }
}

test "the report and the log show an entry's own seed" {
  result = run_campaign(seed: 7, deadline_us: 25000, [dropped_byte], "--slack 3s", dropping_target)
  expect result.exit_code == 1
  expect result.stderr.lines()[0]
    == `info: launched plan=0 fault="stretch" seed=11678959366368087537`
  expect result.stdout == """
    plan  fault    duration_us  seed                  class      reason
    0     stretch  1000         11678959366368087537  corrupted  line 3's byte was seen wrong

    1 plan: 0 recovered, 1 corrupted, 0 hung, 0 crashed

    """
}

test "a target is given its entry's seed, wherever that stands and whatever the campaign's seed" {
  campaign_seed = each("0", "1234567", "18446744073709551615")
  position = each(0..3)
  var entries: List<Text> = [short_stretch, short_stretch]
  entries.insert(position, `{"fault": "stuck_low", "duration_us": 7, "seed": 11678959366368087537}`)
  with_plans(entries.join(", "), () => {
    file = scenarios.read_file("c.json") else panic("the campaign was written")
    scenarios.write_file("c.json", file.replace("1234567", campaign_seed))
    expect run_command(command).exit_code == 1
    expect Exec.calls[position] == ["/bin/target", "stuck_low", "7", "11678959366368087537"]
  })
}

test "the plans around a kept one have the seeds for their numbers" {
  entries = [
    `{"fault": "stretch", "sweep_us": {"from": 100, "to": 200, "step": 100}}`,
    dropped_byte,
    `{"fault": "stretch", "duration_us": 1000, "repeat": 2}`,
  ]
  result = run_campaign(seed: 9, deadline_us: 25000, entries, "--slack 3s", dropping_target)
  expect result.exit_code == 1
  expect result.stdout == """
    plan  fault    duration_us  seed                  class      reason
    0     stretch  100          12587370737594032228  recovered  left the bus idle
    1     stretch  200          13847876567842155106  recovered  left the bus idle
    2     stretch  1000         11678959366368087537  corrupted  line 3's byte was seen wrong
    3     stretch  1000         14477257330446655584  recovered  left the bus idle
    4     stretch  1000         4843255778055325601   recovered  left the bus idle

    5 plans: 4 recovered, 1 corrupted, 0 hung, 0 crashed

    """
}

// It fails with the least seed and with the greatest.
fn extreme_target(plan: campaign.Plan) -> Script {
  if plan.seed == 0 { return Script { steps: [:stdout("0 SDA 0\n")], code: 70 } }
  if plan.seed == u64.max_value() { return Script { steps: [:stdout("0 SDA 0\n")] } }
  Script { steps: [:stdout("0 SDA 0\n10 SDA 1\n")] }
}

test "0 and 2^64 - 1 are seeds, and null is none" {
  entries = [
    `{"fault": "stuck_low", "seed": 0}`,
    `{"fault": "stuck_low", "duration_us": 10, "seed": null, "repeat": 2}`,
    `{"fault": "stuck_low", "duration_us": 10, "seed": 18446744073709551615, "repeat": 1}`,
  ]
  result = run_campaign(seed: 1, deadline_us: 25000, entries, "--slack 3s", extreme_target)
  expect result.exit_code == 1
  expect result.stdout == """
    plan  fault      duration_us  seed                  class      reason
    0     stuck_low  forever      0                     crashed    exited with code 70
    1     stuck_low  10           13757245211066428519  recovered  left the bus idle
    2     stuck_low  10           17911839290282890590  recovered  left the bus idle
    3     stuck_low  10           18446744073709551615  corrupted  left the data line low

    4 plans: 2 recovered, 1 corrupted, 0 hung, 1 crashed

    """
}

test "a kept plan is judged and summarized like any other" {
  entries = [
    `{"name": "clock", "fault": "stretch", "sweep_us": {"from": 800, "to": 1000, "step": 100}, "repeat": 2}`,
    `{"name": "dropped-byte", "fault": "stretch", "duration_us": 1000, "seed": 11678959366368087537, "expect": ["recovered"]}`,
    `{"name": "too-slow", "fault": "stretch", "duration_us": 501, "deadline_us": 500, "seed": 5, "expect": ["hung"]}`,
  ]
  result =
    run_campaign(seed: 9, deadline_us: 25000, entries, "--slack 3s --summary", dropping_target)
  expect result.exit_code == 1
  expect result.stdout == """
    entry         fault    duration_us  recovered  corrupted  hung  crashed  unexpected
    clock         stretch  800-1000     6          0          0     0        0
    dropped-byte  stretch  1000         0          1          0     0        1
    too-slow      stretch  501          0          0          1     0        0

    plan  fault    duration_us  seed                  class      reason
    6     stretch  1000         11678959366368087537  corrupted  line 3's byte was seen wrong (expected recovered)

    8 plans: 6 recovered, 1 corrupted, 1 hung, 0 crashed; 1 unexpected

    """
}

test "a wrong seed is refused before any target starts" {
  (entries, message) = each(
    (
      `{"fault": "stretch", "duration_us": 100}, {"fault": "stretch", "duration_us": 100, "seed": 18446744073709551616}`,
      `"plans[1].seed": must be 0 to 18446744073709551615`,
    ),
    (
      `{"fault": "stretch", "sweep_us": {"from": 100, "to": 100, "step": 1}, "seed": 5}`,
      `"plans[0]": can't have both seed and sweep_us`,
    ),
  )
  with_plans(entries, () => {
    expect run_command(command)
      == CommandResult { exit_code: 2, stderr: "stuckbus: c.json: {message}\n" }

    expect Exec.calls.is_empty()
  })
}

test "a plan that's copied into its own campaign is refused until the campaign's seed changes" {
  sweep = `{"fault": "stretch", "sweep_us": {"from": 40, "to": 40, "step": 1}, "repeat": 200}`
  with_plans("{sweep}, {dropped_byte}", () => {
    file = scenarios.read_file("c.json") else panic("the campaign was written")
    scenarios.write_file("c.json", file.replace("1234567", "42"))
    expect run_command(command) == CommandResult {
      exit_code: 2,
      stderr: `stuckbus: c.json: "plans[1].seed": is also the seed that plan 197 gets for its number, `
        + "so change the campaign's seed\n",
    }

    expect Exec.calls.is_empty()

    Exec.register("/bin/target", Script { code: 70 }, ["11678959366368087537"])
    scenarios.write_file("c.json", file.replace("1234567", "43"))
    expect run_command(command).stdout
      .ends_with("201 plans: 200 recovered, 0 corrupted, 0 hung, 1 crashed\n")
  })
}
