// The report: a row for each plan, in the campaign's order, and then the total for each class.
import unicode
import ./campaign { Plan }
import ./findings { Class, Finding }

pub fn format(plans: [Plan], found: [Finding]) -> Text {
  require plans.size == found.size

  var rows: List<List<Text>> = [["plan", "fault", "duration_us", "seed", "class", "reason"]]
  for plan in plans { rows.push(row(plan, found[plan.index])) }
  "{unicode.format_table(rows, [])}\n{totals(found)}\n"
}

fn row(plan: Plan, finding: Finding) -> List<Text> {
  [
    "{plan.index}",
    plan.fault.name,
    plan.duration_text(),
    "{plan.seed}",
    finding.class().name,
    finding.reason(),
  ]
}

fn totals(found: [Finding]) -> Text {
  counts = Class.all.map(class => "{found.count(finding => finding.class() == class)} {class.name}")
  noun = if found.size == 1 { "plan" } else { "plans" }
  "{found.size} {noun}: {counts.join(", ")}"
}
