// Logs the plans' remarks a few at a time and in turns, so that no flood of them holds up the loop
// or another plan.
import ./log_queue { LogQueue }
import ./remarks { RemarkReader }

const remarks_per_turn = 64

// A pipe can't be paused once its target has ended, and a helper that survived may go on writing.
// Past this size, its remarks don't wait for a turn.
const max_unread_bytes = 1 << 20

type Source { reader: RemarkReader, dropped: Int = 0 }

// `sources` is keyed by the plan's index. `turns` lists the plans that may have remarks to log.
pub type RemarkLog { sources: Map<Size, Source> = Map(), turns: Deque<Size> = Deque() }
  // No target's remarks can use up the memory.
  claim every _, source in @sources { source.reader.unread_size() <= 1024 * 1024 }

// A plan has `caught_up` when it needs more bytes, and is `complete` when all that its target wrote
// has been logged or counted.
pub type Progress = caught_up(Size) | complete(Size)

pub fn RemarkLog.new() -> RemarkLog { RemarkLog {} }

pub fn RemarkLog.begin(edit self, plan: Size) {
  @sources[plan] = Source { reader: RemarkReader.new() }
}

pub fn RemarkLog.add(edit self, plan: Size, bytes: [u8], edit log: LogQueue) {
  edit source = @sources.get(plan) else panic("the plan has begun")
  source.add(plan, bytes, edit log)
  @queue_turn(plan)
}

pub fn RemarkLog.end(edit self, plan: Size) {
  edit source = @sources.get(plan) else panic("the plan has begun")
  source.reader.end()
  @queue_turn(plan)
}

fn RemarkLog.queue_turn(edit self, plan: Size) {
  if not @turns.has(plan) { @turns.push_back(plan) }
}

// How many plans have begun and aren't complete.
pub fn RemarkLog.plan_count(self) -> Size { @sources.size }

pub fn RemarkLog.has_work(self) -> Bool { not @turns.is_empty() }

// Logs a few of the next plan's remarks. Returns none if it may have more, or no plan has any.
pub fn RemarkLog.take_turn(edit self, edit log: LogQueue) -> Progress? {
  plan = try @turns.pop_front()
  edit source = @sources.get(plan) else panic("a complete plan has no turn")
  if not source.log_some(plan, edit log) {
    @turns.push_back(plan)
    return none
  }

  if not source.reader.has_ended { return :caught_up(plan) }
  if source.dropped > 0 {
    log.add(:warn, "remarks dropped", [("plan", "{plan}"), ("count", "{source.dropped}")])
  }

  _ = @sources.swap_remove(plan)
  :complete(plan)
}

fn Source.add(edit self, plan: Size, bytes: [u8], edit log: LogQueue) {
  claim @reader.unread_size() <= max_unread_bytes

  @reader.add(bytes)
  while @reader.unread_size() > max_unread_bytes { _ = @log_some(plan, edit log) }
}

// Returns true if it ran out of remarks.
fn Source.log_some(edit self, plan: Size, edit log: LogQueue) -> Bool {
  // Each remark that's taken goes to the log once, under this plan, and is counted if it's dropped.
  claim before LogQueue.add_remark(_, logged_plan, remark) {
    logged_plan == plan and last RemarkReader.next returned some(taken) and taken == remark
  }

  claim LogQueue.add_remark.calls.size
    == RemarkReader.next.calls.count(call => call.result is some(some(_)))
  claim @dropped == old @dropped + LogQueue.add_remark.calls.count(call => call.result == false)

  for _ in 0..remarks_per_turn {
    remark = @reader.next() else return true
    if not log.add_remark(plan, remark) { @dropped += 1 }
  }

  false
}
