// The report: a row for each plan, in the campaign's order, and then the total for each class. A
// summary has a row for each range of durations, and then rows for only the unexpected plans.
import unicode
import ./campaign { Campaign, Plan }
import ./findings { Class, Finding }
import ./summary

pub fn format(campaign: Campaign, found: [Finding]) -> Text {
  require campaign.plans.size == found.size

  "{plan_table(campaign, campaign.plans, found)}\n{last_line(campaign, found)}"
}

pub fn format_summary(campaign: Campaign, found: [Finding]) -> Text {
  require campaign.plans.size == found.size

  unexpected = campaign.unexpected_plans(found)
  surprises = if unexpected.is_empty() { "" } else { "{plan_table(campaign, unexpected, found)}\n" }
  "{summary_table(campaign, found)}\n{surprises}{last_line(campaign, found)}"
}

fn summary_table(campaign: Campaign, found: [Finding]) -> Text {
  var header: List<Text> = ["entry", "fault", "duration_us"]
  for class in Class.all { header.push(class.name) }
  header.push("unexpected")
  var rows: List<List<Text>> = [header]
  for row in summary.rows(campaign.plans, found) { rows.push(summary_row(campaign, row, found)) }
  unicode.format_table(rows, [])
}

fn summary_row(campaign: Campaign, row: summary.Row, found: [Finding]) -> List<Text> {
  plans = campaign.plans[row.start..row.end]
  (first, last) = (plans[0], plans[plans.size - 1])
  var durations = first.duration_text()
  if last.duration_us != first.duration_us { durations += "-{last.duration_text()}" }
  name = campaign.entries[first.entry].name else "#{first.entry}"
  var cells: List<Text> = [name, first.fault.name, durations]
  for class in Class.all { cells.push("{row.count(found, class)}") }
  cells.push("{plans.count(plan => campaign.is_unexpected(plan, found[plan.index]))}")
  cells
}

fn plan_table(campaign: Campaign, plans: [Plan], found: [Finding]) -> Text {
  var rows: List<List<Text>> = [["plan", "fault", "duration_us", "seed", "class", "reason"]]
  for plan in plans { rows.push(plan_row(campaign, plan, found[plan.index])) }
  unicode.format_table(rows, [])
}

fn plan_row(campaign: Campaign, plan: Plan, finding: Finding) -> List<Text> {
  [
    "{plan.index}",
    plan.fault.name,
    plan.duration_text(),
    "{plan.seed}",
    finding.class().name,
    reason(campaign, plan, finding),
  ]
}

fn reason(campaign: Campaign, plan: Plan, finding: Finding) -> Text {
  if campaign.entries[plan.entry].expected is some(expected)
      and campaign.is_unexpected(plan, finding) {
    names = Class.all.filter(class => expected.has(class)).map(class => class.name)
    return "{finding.reason()} (expected {names.join(" or ")})"
  }

  finding.reason()
}

fn totals(found: [Finding]) -> Text {
  counts = Class.all.map(class => "{found.count(finding => finding.class() == class)} {class.name}")
  noun = if found.size == 1 { "plan" } else { "plans" }
  "{found.size} {noun}: {counts.join(", ")}"
}

fn last_line(campaign: Campaign, found: [Finding]) -> Text {
  if campaign.entries.all(entry => entry.expected is none) { return "{totals(found)}\n" }
  "{totals(found)}; {campaign.unexpected_plans(found).size} unexpected\n"
}
