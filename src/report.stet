// The report: a row for each plan, in the campaign's order, and then the total for each class.
import unicode
import ./campaign { Campaign, Plan }
import ./findings { Class, Finding }

pub fn format(campaign: Campaign, found: [Finding]) -> Text {
  require campaign.plans.size == found.size

  var rows: List<List<Text>> = [["plan", "fault", "duration_us", "seed", "class", "reason"]]
  for plan in campaign.plans { rows.push(row(campaign, plan, found[plan.index])) }
  "{unicode.format_table(rows, [])}\n{totals(found)}{unexpected_total(campaign, found)}\n"
}

fn row(campaign: Campaign, plan: Plan, finding: Finding) -> List<Text> {
  [
    "{plan.index}",
    plan.fault.name,
    plan.duration_text(),
    "{plan.seed}",
    finding.class().name,
    reason(campaign, plan, finding),
  ]
}

fn reason(campaign: Campaign, plan: Plan, finding: Finding) -> Text {
  if campaign.entries[plan.entry].expected is some(expected)
      and campaign.is_unexpected(plan, finding) {
    names = Class.all.filter(class => expected.has(class)).map(class => class.name)
    return "{finding.reason()} (expected {names.join(" or ")})"
  }

  finding.reason()
}

fn totals(found: [Finding]) -> Text {
  counts = Class.all.map(class => "{found.count(finding => finding.class() == class)} {class.name}")
  noun = if found.size == 1 { "plan" } else { "plans" }
  "{found.size} {noun}: {counts.join(", ")}"
}

fn unexpected_total(campaign: Campaign, found: [Finding]) -> Text {
  if campaign.entries.all(entry => entry.expected is none) { return "" }
  "; {campaign.unexpected_plans(found).size} unexpected"
}
