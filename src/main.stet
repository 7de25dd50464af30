// stuckbus CAMPAIGN --simulator PROGRAM [--jobs N] [--slack DURATION] [--summary]
import cli
import exec
import io
import system
import ./campaign { Campaign }
import ./findings { Finding }
import ./report
import ./runner
import ./schedule { Jobs }

// Runs a target simulator for each fault plan in a campaign, and reports each plan as recovered,
// corrupted, hung or crashed.
data Options {
  campaign: cli.File,      // the campaign, in JSON
  simulator: cli.Setting,  // the target simulator, which is given FAULT DURATION_US SEED
  jobs: Jobs = 4,          // how many targets to run at once
  slack: Slack = 0s,       // extra real time for a slow simulator to release the clock
  summary: Bool,           // report ranges of durations, and list only the unexpected plans
}

Options is cli.Cli {
  campaign as "CAMPAIGN"
  simulator as "--simulator PROGRAM"
  jobs as "-j --jobs"
  slack as "--slack DURATION"
}

type Slack = Duration where it >= 0s

// A target has nothing of this program's to write to. Otherwise whoever is at the other end could
// block or fail its writes, and so decide its class.
claim before Exec.spawn(_, start) {
  is_private(start.input)
    and is_private(start.output)
    and is_private(start.error)
    and start.extra_fds.is_empty()
    and not start.passes_inherited_fds
}

spec fn is_private(stream: exec.Stdio) -> Bool { stream is :pipe | :default | :discard }

const all_expected = 0
const some_unexpected = 1
const could_not_run = 2
const report_lost = 3

fn main() -> u8 {
  // The runner is given the file's plans and nothing else of it, so it can't know what's expected.
  claim before runner.run(plans, _) {
    any campaign.parse(_) returned parsed { parsed.plans == plans }
  }

  // Once the plans have been run, only their findings can make the exit code 0.
  claim if result == 0 { runner.run never called or exit_code returned 0 }
  claim before exit_code(parsed, found) {
    campaign.parse returned parsed and runner.run returned found
  }

  options = cli.read<Options>("stuckbus") catch e { return cli.report(e) }
  source = io.reader(options.campaign.path()).read_all() catch e {
    return io.report(could_not_run, "stuckbus: {e}")
  }

  parsed = campaign.parse(source) catch e {
    return io.report(could_not_run, "stuckbus: {options.campaign}: {e}")
  }

  simulator = options.simulator.setting()
  found = runner.run(parsed.plans, runner.Options {
    simulator,
    jobs: options.jobs,
    slack: options.slack,
  }) catch e {
    reason = system.unquoted_line(e.reason)
    return io.report(could_not_run, "stuckbus: can't run {simulator} for plan {e.index}: {reason}")
  }

  text = if options.summary {
    report.format_summary(parsed, found)
  } else {
    report.format(parsed, found)
  }

  io.write_stdout(text) catch e {
    return io.report(report_lost, "stuckbus: the report was lost: {e}")
  }

  exit_code(parsed, found)
}

fn exit_code(parsed: Campaign, found: [Finding]) -> u8 {
  claim result
    == if any plan in parsed.plans { parsed.is_unexpected(plan, found[plan.index]) } {
      1
    } else {
      0
    }

  if parsed.unexpected_plans(found).is_empty() { all_expected } else { some_unexpected }
}
