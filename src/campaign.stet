// The campaign file, and the plans that it stands for.
import json { Json }
import ./findings { Class, Finding }
import ./seeds

pub type Fault = stretch | stuck_low | stuck_high

pub type Positive = Int where it >= 1

const max_plans = 1_000_000

pub data Plan {
  index: Size,
  entry: Size,  // The position of the entry that it comes from.
  fault: Fault,
  duration_us: Int?,  // How long the fault lasts. None means that it never ends.
  seed: u64,
  deadline: Duration,    // The longest that the target may hold the clock low.
  time_limit: Duration,  // The longest that it may run.
}

pub fn Plan.duration_text(self) -> Text { @duration_us.map(micros => "{micros}") else "forever" }

// What's expected of a plan is kept in its entry, which the code that runs the plans isn't given.
pub type Campaign { pub readonly entries: List<PlanEntry>, pub readonly plans: List<Plan> }
  claim every index, plan in @plans { plan.index == index and plan.entry < @entries.size }

pub fn Campaign.is_unexpected(self, plan: Plan, finding: Finding) -> Bool {
  claim result == match @entries[plan.entry].expected {
    some(classes) => every class in classes { class != finding.class() }
    none => finding.class() is not :recovered
  }

  classes = @entries[plan.entry].expected else return finding.class() is not :recovered
  not classes.has(finding.class())
}

// `found` has a finding for each plan, in order.
pub fn Campaign.unexpected_plans(self, found: [Finding]) -> List<Plan> {
  require found.size == @plans.size

  claim every plan in @plans { result.has(plan) == @is_unexpected(plan, found[plan.index]) }

  @plans.filter(plan => @is_unexpected(plan, found[plan.index]))
}

data CampaignFile is Json {
  seed: u64,
  deadline_us: Positive,
  time_limit_ms: Positive,
  plans: List<PlanEntry>,
}

pub data PlanEntry {
  name: Name?,
  fault: Fault,
  duration_us: Positive?,
  sweep_us: Sweep?,
  repeat: Positive = 1,
  deadline_us: Positive?,
  seed: u64?,  // In place of the one for the plan's number.
  expected: Classes?,
}
  where duration_us is none or sweep_us is none, "can't have both sweep_us and duration_us",
    seed is none or sweep_us is none, "can't have both seed and sweep_us",
    seed is none or repeat == 1, "can't have both seed and a repeat above 1"

PlanEntry is Json { expected as "expect" }

pub type Name = Text
  where 1 <= it.size <= 40 and it.bytes.all(byte => name_bytes.has(byte)),
    "must be 1 to 40 ASCII letters, digits, - or _"

const name_bytes = ascii_set_where(byte => byte is 'a'..='z' | 'A'..='Z' | '0'..='9' | '-' | '_')

pub type Classes = List<Class>
  where not it.is_empty() and Class.all.all(class => it.count(listed => listed == class) <= 1),
    "must list one or more different classes"

pub data Sweep is Json { from: Positive, to: Positive, step: Positive }
  where from <= to, "from can't be above to"

fn PlanEntry.duration_count(self) -> Positive {
  // A sweep stops at its last step that doesn't pass `to`.
  claim if @sweep_us is some(sweep) {
    sweep.from + (result - 1) * sweep.step <= sweep.to < sweep.from + result * sweep.step
  } else {
    result == 1
  }

  sweep = @sweep_us else return 1
  (sweep.to - sweep.from) / sweep.step + 1
}

// The duration of the entry's own plan number `offset`, counting from 0.
fn PlanEntry.duration_at(self, offset: Size) -> Int? {
  sweep = @sweep_us else return @duration_us
  sweep.from + offset / @repeat * sweep.step
}

// A mistake that no entry shows by itself.
pub type Mistake =
  | too_many_plans
  | name_taken(entry: Size, earlier: Size)
  | seed_taken(entry: Size, earlier: Size)
  | seed_derived(entry: Size, plan: Size)

Mistake is Shown {
  fn text(self) -> LogLine {
    match self {
      :too_many_plans => "\"plans\": can't stand for over {max_plans} plans"
      :name_taken(entry, earlier) => "\"plans[{entry}].name\": is also the name of plans[{earlier}]"
      :seed_taken(entry, earlier) => "\"plans[{entry}].seed\": is also the seed of plans[{earlier}]"
      :seed_derived(entry, plan) => "\"plans[{entry}].seed\": is also the seed that plan {plan} gets for its number, so change the campaign's seed"
    }
  }
}

// An unknown name is refused, since a misspelled `duration_us` would make a fault last forever.
pub fn parse(source: [u8]) -> Campaign {
  // No plan is lost or changed after `plans_in` has made it.
  claim if succeeds { plans_in returned result.plans }
  claim before plans_in(file) { plan_count(file.plans) <= 1_000_000 }
  claim if succeeds {
    any plans_in(file) returned _ { file.plans == result.entries }
  }

  claim if succeeds {
    every later in 0..result.plans.size {
      every earlier in 0..later { result.plans[earlier].seed != result.plans[later].seed }
    }
  }

  // A kept plan never has any seed but the one that its entry gives.
  claim if succeeds {
    every plan in result.plans {
      if result.entries[plan.entry].seed is some(kept) { plan.seed == kept }
    }
  }

  file = json.decode_strict<CampaignFile>(source)
  check_names(file.plans)
  if has_too_many_plans(file.plans) { fail Mistake.too_many_plans }
  plans = plans_in(file)
  check_seeds(file.plans, plans)
  Campaign { entries: file.plans, plans }
}

fn check_names(entries: [PlanEntry]) {
  var positions = Map<Text, Size>()
  for position, entry in entries {
    name = entry.name else continue
    if positions.get(name) is some(earlier) { fail Mistake.name_taken(position, earlier) }
    positions[name] = position
  }
}

// The seeds for the plans' numbers all differ, so only one that an entry gives can be shared.
fn check_seeds(entries: [PlanEntry], plans: [Plan]) {
  proved require every plan in plans { plan.entry < entries.size }

  claim succeeds == every one, plan in plans {
    every other in 0..plans.size {
      if entries[plan.entry].seed is not none and other != one { plans[other].seed != plan.seed }
    }
  }

  var givers = Map<u64, Size>()  // The position of the entry that gives each seed.
  for index, plan in plans {
    invariant every done in 0..index {
      if entries[plans[done].entry].seed is not none { givers.has(plans[done].seed) }
    }

    invariant every later in 0..index {
      every earlier in 0..later {
        if entries[plans[earlier].entry].seed is not none
            and entries[plans[later].entry].seed is not none {
          plans[earlier].seed != plans[later].seed
        }
      }
    }

    invariant every seed, _ in givers {
      any done in 0..index {
        entries[plans[done].entry].seed is not none and plans[done].seed == seed
      }
    }

    if entries[plan.entry].seed is none { continue }
    if givers.get(plan.seed) is some(earlier) { fail Mistake.seed_taken(plan.entry, earlier) }
    givers[plan.seed] = plan.entry
  }

  for plan in plans {
    if entries[plan.entry].seed is none and givers.get(plan.seed) is some(giver) {
      fail Mistake.seed_derived(giver, plan.index)
    }
  }
}

spec fn plan_count(entries: [PlanEntry]) -> Int {
  entries.sum(entry => entry.duration_count() * entry.repeat)
}

fn has_too_many_plans(entries: [PlanEntry]) -> Bool {
  claim result == (plan_count(entries) > 1_000_000)

  var room = max_plans
  for entry in entries {
    count = entry.duration_count().checked_mul(entry.repeat) else return true
    if count > room { return true }
    room -= count
  }

  false
}

// Whether the plan is the one that its number calls for: by entry, then by rising duration, then by
// repeat.
spec fn Plan.is_written_out_from(self, file: CampaignFile) -> Bool {
  entry = file.plans.get(@entry) else return false
  offset = @index - plan_count(file.plans[..@entry])
  0 <= offset < entry.duration_count() * entry.repeat
    and @fault == entry.fault
    and (if entry.sweep_us is some(sweep) {
      @duration_us is some(micros) and micros == sweep.from + offset / entry.repeat * sweep.step
    } else {
      @duration_us == entry.duration_us
    })
    and @deadline == (entry.deadline_us else file.deadline_us) * 1us
    and @time_limit == file.time_limit_ms * 1ms
}

fn plans_in(file: CampaignFile) -> List<Plan> {
  claim result.size == plan_count(file.plans)
  claim every index, plan in result {
    plan.index == index
      and plan.seed == (file.plans[plan.entry].seed else seeds.for_plan(file.seed, index))
  }

  // Each plan has its own entry's fault and duration, and the limits that the file asks for.
  claim every plan in result { plan.is_written_out_from(file) }

  var plans = List<Plan>()
  for position, entry in file.plans {
    // An entry's plans are numbered from the end of those before it.
    invariant plans.size == plan_count(file.plans[..position])
    invariant every plan in plans { plan.is_written_out_from(file) }

    for offset in 0..entry.duration_count() * entry.repeat {
      invariant plans.size == plan_count(file.plans[..position]) + offset

      index = plans.size
      plans.push(Plan {
        index,
        entry: position,
        fault: entry.fault,
        duration_us: entry.duration_at(offset),
        seed: entry.seed else seeds.for_plan(file.seed, index),
        deadline: (entry.deadline_us else file.deadline_us) * 1us,
        time_limit: Duration.from_ms(file.time_limit_ms),
      })
    }
  }

  plans
}
