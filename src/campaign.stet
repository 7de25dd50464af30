// The campaign file, and the plans that it stands for.
import json { Json }
import ./seeds

pub type Fault = stretch | stuck_low | stuck_high

type Positive = Int where it >= 1

pub data Plan {
  index: Size,
  fault: Fault,
  duration_us: Int?,  // How long the fault lasts. None means that it never ends.
  seed: u64,
  deadline: Duration,    // The longest that the target may hold the clock low.
  time_limit: Duration,  // The longest that it may run.
}

pub fn Plan.duration_text(self) -> Text { @duration_us.map(micros => "{micros}") else "forever" }

data CampaignFile is Json {
  seed: u64,
  deadline_us: Positive,
  time_limit_ms: Positive,
  plans: List<PlanEntry>,
}

data PlanEntry is Json { fault: Fault, duration_us: Positive?, deadline_us: Positive? }

// An unknown name is refused, since a misspelled `duration_us` would make a fault last forever.
pub fn parse(source: [u8]) -> List<Plan> {
  // No plan is lost or changed after `plans_in` has made it.
  claim if succeeds { plans_in returned result }
  claim if succeeds {
    every later in 0..result.size {
      every earlier in 0..later { result[earlier].seed != result[later].seed }
    }
  }

  plans_in(json.decode_strict<CampaignFile>(source))
}

fn plans_in(file: CampaignFile) -> List<Plan> {
  claim result.size == file.plans.size
  claim every index, plan in result {
    plan.index == index and plan.seed == seeds.for_plan(file.seed, index)
  }

  // Each plan has its own entry's fault, and the limits that the file asks for.
  claim every index, entry in file.plans {
    result[index].fault == entry.fault
      and result[index].duration_us == entry.duration_us
      and result[index].deadline == (entry.deadline_us else file.deadline_us) * 1us
      and result[index].time_limit == file.time_limit_ms * 1ms
  }

  var plans = List<Plan>()
  for index, entry in file.plans {
    plans.push(Plan {
      index,
      fault: entry.fault,
      duration_us: entry.duration_us,
      seed: seeds.for_plan(file.seed, index),
      deadline: (entry.deadline_us else file.deadline_us) * 1us,
      time_limit: Duration.from_ms(file.time_limit_ms),
    })
  }

  plans
}
