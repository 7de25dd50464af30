// These tests run the real main on a simulated machine.
import exec { Script }
import server/scenarios { CommandResult, run_command, start_command }

with scenarios

const command = "c.json --simulator /bin/target"

fn with_plans(plans: Str, scene: fn()) {
  header = `{"seed": 1234567, "deadline_us": 100000, "time_limit_ms": 5000, "plans": [`
  scenarios.run(main, autostart: false, files: [("c.json", header + plans + "]}")], () => {
    Exec.only_scripts = true
    Exec.register("/bin/target", Script { steps: [:stdout("1 SCL 0\n41 SCL 1\n")] }, ["40"])
    Exec.register("/bin/target", Script { steps: [:stdout("1 SCL 0\n"), :sleep(1h)] }, ["forever"])
    Exec.register("/bin/target", Script { steps: [:stdout("2 SDA 0\n1 SDA 1\n")] }, ["stuck_low"])
    Exec.register("/bin/target", Script { code: 3 }, ["stuck_high"])
    scene()
  })
}

const short_stretch = `{"fault": "stretch", "duration_us": 40}`

const one_of_each = `{"fault": "stretch"}, {"fault": "stretch", "duration_us": 40}, `
  + `{"fault": "stuck_low", "duration_us": 7}, {"fault": "stuck_high", "duration_us": 7}`

test "the report has every plan in order, however many run at once" {
  jobs = each(1, 4)
  with_plans(one_of_each, () => {
    result = run_command("{command} --jobs {jobs}")
    expect result.exit_code == 1
    expect result.stdout == """
      plan  fault       duration_us  seed                 class      reason
      0     stretch     forever      6457827717110365317  hung       held the clock low past its deadline, in real time
      1     stretch     40           3203168211198807973  recovered  left the bus idle
      2     stuck_low   7            9817491932198370423  corrupted  line 2's timestamp is earlier than the previous line's
      3     stuck_high  7            4593380528125082431  crashed    exited with code 3

      4 plans: 1 recovered, 1 corrupted, 1 hung, 1 crashed

      """
  })
}

test "each launch, timeout and class is logged" {
  with_plans(
    `{"fault": "stretch"}, {"fault": "stretch", "duration_us": 40, "deadline_us": 39}, {"fault": "stretch", "duration_us": 9}`,
    () => {
      Exec.register("/bin/target", Script { steps: [:sleep(1h)] }, ["9"])
      expect run_command("{command} --jobs 1").stderr == """
        info: launched plan=0 fault="stretch" seed=6457827717110365317
        warn: clock-hold timeout plan=0 deadline=100ms
        info: classified plan=0 class="hung" reason="held the clock low past its deadline, in real time"
        info: launched plan=1 fault="stretch" seed=3203168211198807973
        warn: clock-hold timeout plan=1 deadline=0.039ms
        info: classified plan=1 class="hung" reason="held the clock low past its deadline, by line 2's timestamp"
        info: launched plan=2 fault="stretch" seed=9817491932198370423
        warn: time limit reached plan=2 limit=5s
        info: classified plan=2 class="hung" reason="was still running at the time limit"

        """
    },
  )
}

test "the exit code is 0 if every plan recovered, or there are none" {
  with_plans(each(short_stretch, ""), () => { expect run_command(command).exit_code == 0 })
}

test "a mistake in the campaign is reported before any target starts" {
  with_plans(short_stretch + `, {"fault": "melt"}`, () => {
    expect run_command(command) == CommandResult {
      exit_code: 2,
      stderr: "stuckbus: c.json: \"plans[1].fault\": must be stretch, stuck_low or stuck_high\n",
    }

    expect Exec.calls.is_empty()
  })
}

test "a missing file or a bad option gives no report" {
  with_plans(short_stretch, () => {
    expect run_command("x.json --simulator /bin/target")
      == CommandResult { exit_code: 2, stderr: "stuckbus: \"x.json\": no such file or folder\n" }
    expect run_command("c.json --simulator /bin/none") == CommandResult {
      exit_code: 2,
      stderr: "stuckbus: can't run /bin/none for plan 0: no such file or folder\n",
    }

    for option in ["--jobs 0", "--slack=-1s"] {
      expect run_command("{command} {option}") is CommandResult { exit_code: 2, stdout: "", .. }
    }
  })
}

test "a report that can't be written has its own exit code" {
  with_plans(short_stretch, () => {
    process = start_command(command)
    process.close_output()
    expect process.wait_for_exit(1m) == 3
  })
}
