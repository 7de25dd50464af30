// Groups a campaign's plans into the rows of its summary.
import ./campaign { Plan }
import ./findings { Class, Finding }

// A row stands for the plans numbered `start..end`. Each of its durations has these `classes`.
pub data Row { start: Size, end: Size, classes: List<Class> }

pub fn rows(plans: [Plan], found: [Finding]) -> List<Row> {
  require plans.size == found.size

  var rows = List<Row>(), start: Size = 0
  while start < plans.size {
    end = end_of_duration(plans, start)
    classes = Class.all.filter(class => found[start..end].any(finding => finding.class() == class))
    if edit rows.last() is some(row)
        and plans[row.start].entry == plans[start].entry
        and row.classes == classes {
      row.end = end
    } else {
      rows.push(Row { start, end, classes })
    }

    start = end
  }

  rows
}

// Where the plans with the entry and the duration of plan `start` end.
fn end_of_duration(plans: [Plan], start: Size) -> Size {
  first = plans[start]
  var end = start + 1
  while end < plans.size
      and plans[end].entry == first.entry
      and plans[end].duration_us == first.duration_us {
    end += 1
  }

  end
}

pub fn Row.count(self, found: [Finding], class: Class) -> Int {
  found[@start..@end].count(finding => finding.class() == class)
}
