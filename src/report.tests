import json
import ./campaign as campaigns

test "no total has a comma, and only one plan is singular" {
  (count, start) = each((0, "0 plans"), (1, "1 plan"), (2000, "2000 plans"))
  expect totals(List.filled(count, Finding.bus_idle))
    == "{start}: {count} recovered, 0 corrupted, 0 hung, 0 crashed"
}

type Few = Int where 1 <= it <= 4

// Without `durations`, its fault lasts forever.
data Draft { is_named: Bool, durations: Few?, repeat: Few, expected: List<Class> }

fn Draft.entry(self, position: Int) -> Text {
  var entry = json.object().put("fault", "stretch").put("repeat", @repeat)
  if @is_named { entry = entry.put("name", "n{position}") }
  if @durations is some(to) {
    entry = entry.put("sweep_us", campaigns.Sweep { from: 1, to, step: 1 })
  }

  if not @expected.is_empty() {
    entry = entry.put("expect", Set.of(@expected).keys().map(class => class.name))
  }

  entry.finish()
}

table finding_in(class: Class) -> Finding {
  :recovered => :bus_idle
  :corrupted => :no_trace
  :hung      => :outlasted_time_limit
  :crashed   => :signal(11)
}

// The plans' classes cycle through `pattern`, and the model goes by the drafts alone.
test "a summary agrees with a plain model" (drafts: List<Draft>, pattern: List<Class>) {
  cycle = pattern + [Class.recovered]
  var found = List<Finding>(), rows = List<Text>(), surprises = List<Text>()
  for position, draft in drafts {
    name = if draft.is_named { "n{position}" } else { "#{position}" }
    expected: List<Class> = if draft.expected.is_empty() { [:recovered] } else { draft.expected }
    var by_duration = List<List<Class>>()
    for _ in 0..(draft.durations else 1) {
      classes = List.filled_by(draft.repeat, n => cycle[(found.size + n) % cycle.size])
      for class in classes {
        if not expected.has(class) { surprises.push("{found.size} {class.name}") }
        found.push(finding_in(class))
      }

      by_duration.push(classes)
    }

    var first = 0
    for last, classes in by_duration {
      if by_duration.get(last + 1) is some(next) and Set.of(next) == Set.of(classes) { continue }
      range = if first == last { "{first + 1}" } else { "{first + 1}-{last + 1}" }
      shown = if draft.durations is none { "forever" } else { range }
      all = by_duration[first..last + 1].flat_map(part => part)
      counts = Class.all.map(class => "{all.count(other => other == class)}").join(" ")
      rows.push("{name} stretch {shown} {counts} {all.count(class => not expected.has(class))}")
      first = last + 1
    }
  }

  entries = List.filled_by(drafts.size, position => drafts[position].entry(position)).join(",")
  source = `{"seed": 1, "deadline_us": 1, "time_limit_ms": 1, "plans": [` + entries + "]}"
  report = format_summary(campaigns.parse(source), found)
  parts = report.split_text("\n\n").list()
  expect parts[0].lines()[1..].map(line => line.words().list().join(" ")) == rows
  expect parts.size == if surprises.is_empty() { 2 } else { 3 }
  listed = parts[1].lines()[1..].map(line => line.words().list())
  expect listed.map(cells => "{cells[0]} {cells[4]}") == surprises
}
