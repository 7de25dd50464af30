// What the rules' words mean for a whole trace. Only claims use these, and they share no code with
// the Watch that they judge. A trace has an item for each line, which is none if it's unreadable.
import ./trace { Event, Line }

// No timestamp is earlier than any that came before it.
pub spec fn is_in_order(trace: [Line?]) -> Bool {
  every later in 0..trace.size {
    every earlier in 0..later {
      if trace[earlier] is some(first) and trace[later] is some(second) { first.at <= second.at }
    }
  }
}

pub spec fn last_timestamp(trace: [Line?]) -> Int {
  if trace.size == 0 { return 0 }
  if trace[trace.size - 1] is some(line) {
    line.at
  } else {
    last_timestamp(trace[..trace.size - 1])
  }
}

// The lines that aren't earlier than the previous one.
pub spec fn accepted(trace: [Line?]) -> [Line] {
  if trace.size == 0 { return [] }
  before = trace[..trace.size - 1]
  if trace[trace.size - 1] is some(line) and line.at >= last_timestamp(before) {
    accepted(before) + [line]
  } else {
    accepted(before)
  }
}

pub spec fn has_wrong_byte(lines: [Line]) -> Bool {
  any line in lines { line.event is :byte(sent, seen) and sent != seen }
}

// Line `low` pulls the clock low, and no line before `end` releases it.
pub spec fn holds_clock(lines: [Line], low: Int, end: Int) -> Bool {
  0 <= low < end <= lines.size
    and lines[low].event is :clock(:low)
    and every between in low..end { lines[between].event is not :clock(:high) }
}

pub spec fn leaves_clock_low(lines: [Line]) -> Bool {
  any low in 0..lines.size { holds_clock(lines, low, lines.size) }
}

// Some line finds the clock still held, more than `deadline_us` after one that pulled it low.
pub spec fn holds_too_long(lines: [Line], deadline_us: Int) -> Bool {
  any late in 0..lines.size {
    any low in 0..late {
      holds_clock(lines, low, late) and lines[late].at > lines[low].at + deadline_us
    }
  }
}

// The clock is still held, and `since` is the earliest timestamp that pulled it low in this hold.
pub spec fn is_held_since(lines: [Line], since: Int) -> Bool {
  (any low in 0..lines.size {
    holds_clock(lines, low, lines.size) and lines[low].at == since
  })
    and every low in 0..lines.size {
      if holds_clock(lines, low, lines.size) { since <= lines[low].at }
    }
}

pub spec fn leaves_data_low(lines: [Line]) -> Bool {
  any low in 0..lines.size {
    lines[low].event is :data_line(:low)
      and every later in low..lines.size { lines[later].event is not :data_line(:high) }
  }
}

// Every line is readable, every byte arrived, and whatever was pulled low was later released.
pub spec fn is_harmless(trace: [Line?]) -> Bool {
  every at in 0..trace.size {
    trace[at] is some(line) and match line.event {
      :byte(sent, seen) => sent == seen
      :clock(:low) => comes_after(trace, at, :clock(:high))
      :data_line(:low) => comes_after(trace, at, :data_line(:high))
      :clock(:high) | :data_line(:high) => true
    }
  }
}

spec fn comes_after(trace: [Line?], at: Int, event: Event) -> Bool {
  any later in 0..trace.size {
    later > at and trace[later] is some(line) and line.event == event
  }
}

pub proof fn a_clean_trace_is_harmless(trace: [Line?]) {
  require is_in_order(trace), not trace.has(none), not has_wrong_byte(accepted(trace))
  require not leaves_clock_low(accepted(trace)), not leaves_data_low(accepted(trace))

  claim is_harmless(trace)

  all_is_accepted(trace)
}

proof fn all_is_accepted(trace: [Line?]) {
  require is_in_order(trace), not trace.has(none)

  claim accepted(trace).size == trace.size
  claim every at in 0..trace.size { trace[at] == accepted(trace)[at] }

  if trace.size > 0 { all_is_accepted(trace[..trace.size - 1]) }
}
