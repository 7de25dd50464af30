// Decides which plan starts next, and keeps each plan's finding. It knows nothing of processes.
import ./findings { Finding }

pub type Jobs = Int where it >= 1
pub type Stage = waiting | running | done(Finding)

// `stages` has one entry for each plan. The plans start in order.
pub type Schedule {
  pub readonly stages: List<Stage>,
  pub readonly jobs: Jobs,
  pub readonly running: Size = 0,
  next: Size = 0,
}
  claim @running == @stages.count(stage => stage is :running) and @running <= @jobs
  claim @next <= @stages.size
  claim every index, stage in @stages { (stage is :waiting) == (index >= @next) }

pub fn Schedule.new(plan_count: Size, jobs: Jobs) -> Schedule {
  claim result.stages.size == plan_count and result.jobs == jobs

  Schedule { stages: List.filled(plan_count, Stage.waiting), jobs }
}

// Returns the plan that may start now, if any.
pub fn Schedule.startable(self) -> Size? {
  // A slot is never left empty while a plan waits.
  claim (result is not none) == (@running < @jobs and @stages.has(:waiting))
  claim if result is some(index) { index < @stages.size and @stages[index] is :waiting }

  if @running < @jobs and @next < @stages.size { @next } else { none }
}

pub fn Schedule.start(edit self, index: Size) {
  require @startable() == index

  claim @stages.size == old @stages.size and @jobs == old @jobs
  claim every at, stage in @stages {
    stage == if at == index { :running } else { old @stages[at] }
  }

  @stages[index] = :running
  @running += 1
  @next += 1
}

pub fn Schedule.finish(edit self, index: Size, finding: Finding) {
  require index < @stages.size and @stages[index] is :running

  claim @stages.size == old @stages.size and @jobs == old @jobs
  claim every at, stage in @stages {
    stage == if at == index { :done(finding) } else { old @stages[at] }
  }

  @stages[index] = :done(finding)
  @running -= 1
}

pub fn Schedule.is_done(self) -> Bool {
  claim result == every stage in @stages { stage is :done(_) }

  @running == 0 and @next == @stages.size
}

// Returns each plan's finding, in the campaign's order.
pub fn Schedule.findings(self) -> List<Finding> {
  require @is_done()

  claim result.size == @stages.size
  claim every index, finding in result { @stages[index] == :done(finding) }

  @stages.map(stage => {
    :done(finding) = stage else panic("every plan is done")
    finding
  })
}

test "a slot is refilled when its plan ends, and the findings keep the campaign's order" {
  var schedule = Schedule.new(3, jobs: 2)
  schedule.start(0)
  schedule.start(1)
  expect schedule.startable() is none
  schedule.finish(1, :no_trace)
  schedule.start(2)
  schedule.finish(2, :signal(11))
  expect schedule.startable() is none and not schedule.is_done()
  schedule.finish(0, :bus_idle)
  expect schedule.findings() == [:bus_idle, :no_trace, :signal(11)]
}

expect Schedule.new(0, jobs: 1).is_done()
