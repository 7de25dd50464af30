// Groups a campaign's plans into the rows of its summary.
import ./campaign { Plan }
import ./findings { Class, Finding }

// A row stands for the plans numbered `start..end`. Each of its durations has these `classes`.
pub data Row { start: Size, end: Size, classes: List<Class> }

spec fn covers(rows: [Row], plan_count: Int) -> Bool {
  (if rows.size == 0 { 0 } else { rows[rows.size - 1].end }) == plan_count
    and every at, row in rows {
      row.start == (if at == 0 { 0 } else { rows[at - 1].end })
        and row.start < row.end <= plan_count
    }
}

pub fn rows(plans: [Plan], found: [Finding]) -> List<Row> {
  require plans.size == found.size

  // Every plan is in one row, in order, and entries never share a row.
  claim covers(result, plans.size)
  claim every row in result {
    every index in row.start..row.end { plans[index].entry == plans[row.start].entry }
  }

  // A column adds up to the number of plans in its class.
  claim every class: Class {
    result.sum(row => row.count(found, class)) == found.count(finding => finding.class() == class)
  }

  var rows = List<Row>(), start: Size = 0
  while start < plans.size {
    invariant start <= plans.size and covers(rows, start)
    invariant every row in rows {
      every index in row.start..row.end { plans[index].entry == plans[row.start].entry }
    }

    invariant every class: Class {
      rows.sum(row => row.count(found, class))
        == found[..start].count(finding => finding.class() == class)
    }

    end = end_of_duration(plans, start)
    classes = Class.all.filter(class => found[start..end].any(finding => finding.class() == class))
    if edit rows.last() is some(row)
        and plans[row.start].entry == plans[start].entry
        and row.classes == classes {
      row.end = end
    } else {
      rows.push(Row { start, end, classes })
    }

    start = end
  }

  rows
}

// Where the plans with the entry and the duration of plan `start` end.
fn end_of_duration(plans: [Plan], start: Size) -> Size {
  require start < plans.size

  claim start < result <= plans.size
  claim every index in start..result { plans[index].entry == plans[start].entry }

  first = plans[start]
  var end = start + 1
  while end < plans.size
      and plans[end].entry == first.entry
      and plans[end].duration_us == first.duration_us {
    end += 1
  }

  end
}

pub fn Row.count(self, found: [Finding], class: Class) -> Int {
  found[@start..@end].count(finding => finding.class() == class)
}
