fn with_plans(plans: Str) -> Text {
  `{"seed": 1234567, "deadline_us": 500, "time_limit_ms": 2000, "plans": [` + plans + "]}"
}

test "a plan gets its own seed, and the campaign's deadline unless it has one" {
  entries = `{"fault": "stretch", "duration_us": 40}, {"fault": "stuck_low", "deadline_us": 9}`
  [first, second] = parse(with_plans(entries)).plans else panic("there are two plans")
  expect first == Plan {
    index: 0,
    entry: 0,
    fault: :stretch,
    duration_us: 40,
    seed: 6_457_827_717_110_365_317,
    deadline: 500us,
    time_limit: 2s,
  }

  expect second == Plan {
    index: 1,
    entry: 1,
    fault: :stuck_low,
    duration_us: none,
    seed: 3_203_168_211_198_807_973,
    deadline: 9us,
    time_limit: 2s,
  }
}

test "a mistake in a plan is refused" {
  entry = each(
    `{}`,
    `{"fault": "melt"}`,
    `{"fault": "stretch", "duration": 40}`,
    `{"fault": "stretch", "duration_us": 0}`,
    `{"fault": "stretch", "deadline_us": -1}`,
  )
  expect parse(with_plans(entry)) fails json.Error { .. }
}

test "a campaign has to give its seed, its deadline and its time limit" {
  setting = each(`"seed": 1234567,`, `"deadline_us": 500,`, `"time_limit_ms": 2000,`)
  expect parse(with_plans("").replace(setting, "")) fails json.Error { .. }
}

test "the largest numbers are accepted" {
  source = `{"seed": 18446744073709551615, "deadline_us": 9223372036854775807, `
    + `"time_limit_ms": 9223372036854775807, "plans": [{"fault": "stuck_high"}]}`
  plan = parse(source).plans[0]
  expect plan.deadline > 1_000_000h and plan.time_limit > 1_000_000h
}

fn sweep(from: Int, to: Int, step: Int, repeat: Int = 1) -> Text {
  `{"fault": "stretch", "sweep_us": {`
    + "\"from\": {from}, \"to\": {to}, \"step\": {step}"
    + "}, \"repeat\": {repeat}}"
}

fn durations(entries: Str) -> Text {
  parse(with_plans(entries)).plans.map(plan => plan.duration_text()).join(" ")
}

test "a sweep may reach its end, but never passes it" {
  most = Int.max_value()
  expect durations(sweep(100, 1100, 300)) == "100 400 700 1000"
  expect durations(sweep(100, 1000, 300)) == "100 400 700 1000"
  expect durations(sweep(100, 999, 300)) == "100 400 700"
  expect durations(sweep(900, 900, 50)) == "900"
  expect durations(sweep(1, most, most)) == "1"
  expect durations(sweep(1, most, most - 1)) == "1 {most}"
  expect durations(sweep(most - 3, most, 2)) == "{most - 3} {most - 1}"
}

test "plans are in order of entry, then duration, then repeat" {
  expect durations(sweep(7, 8, 1, repeat: 2) + `, {"fault": "stretch", "repeat": 3}`)
    == "7 7 8 8 forever forever forever"
}

type Few = Int where 1 <= it <= 5
type Lasts = endless | fixed(Few) | swept(from: Few, span: Few, step: Few)
data Draft { fault: Fault, lasts: Lasts, repeat: Few?, deadline_us: Few? }

test "sweeps and repeats give the plans that I'd get by writing them out" (drafts: List<Draft>) {
  var short = List<Text>(), long = List<Text>(), positions = List<Int>()
  for position, draft in drafts {
    common = json.object().put("fault", draft.fault.name).put("deadline_us", draft.deadline_us)
    var entry = copy common, lengths = List<Int?>()
    match draft.lasts {
      :endless => lengths.push(none)
      :fixed(micros) => {
        entry = entry.put("duration_us", micros)
        lengths.push(micros)
      }
      :swept(from, span, step) => {
        to = from + span - 1
        entry = entry.put("sweep_us", Sweep { from, to, step })
        for micros in from..=to {
          if (micros - from) % step == 0 { lengths.push(micros) }
        }
      }
    }

    if draft.repeat is some(repeat) { entry = entry.put("repeat", repeat) }
    short.push(entry.finish())
    for length in lengths {
      for _ in 0..(draft.repeat else 1) {
        long.push(common.put("duration_us", length).finish())
        positions.push(position)
      }
    }
  }

  written_out = parse(with_plans(long.join(","))).plans
  expect parse(with_plans(short.join(","))).plans
    == written_out.map(plan => Plan { ..plan, entry: positions[plan.index] })
}

// Returns the message for a campaign that has a good entry, and then these.
fn refusal(entries: Str) -> Text {
  _ = parse(with_plans(`{"fault": "stretch"}, ` + entries)) catch e { return "{e}" }
  "accepted"
}

test "a wrong sweep or repeat is refused, by its entry and its field" {
  (entry, message) = each(
    (sweep(0, 5, 1), `"plans[1].sweep_us.from": must be at least 1`),
    (sweep(1, 0, 1), `"plans[1].sweep_us.to": must be at least 1`),
    (sweep(1, 5, 0), `"plans[1].sweep_us.step": must be at least 1`),
    (sweep(6, 5, 1), `"plans[1].sweep_us": from can't be above to`),
    (sweep(1, 5, 1, repeat: 0), `"plans[1].repeat": must be at least 1`),
    (sweep(1, 5, 1).replace(`"from": 1,`, ""), `"plans[1].sweep_us.from": is needed`),
    (sweep(1, 5, 1).replace(`"to": 5,`, ""), `"plans[1].sweep_us.to": is needed`),
    (sweep(1, 5, 1).replace(`, "step": 1`, ""), `"plans[1].sweep_us.step": is needed`),
    (
      sweep(1, 5, 1).replace("repeat", "duration_us"),
      `"plans[1]": can't have both sweep_us and duration_us`,
    ),
  )
  expect refusal(entry) == message
}

test "a campaign may stand for 1000000 plans, and no more" {
  most = Int.max_value()
  expect not has_too_many_plans([json.decode<PlanEntry>(sweep(1, 1000, 1, repeat: 1000))])
  entries = each(
    sweep(1, 1000, 1, repeat: 1000),
    sweep(1, 500_000, 1) + `, {"fault": "stretch", "repeat": 500000}`,
    sweep(1, 1, 1, repeat: most),
    sweep(1, most, 1),
    sweep(1, 1 << 32, 1, repeat: 1 << 32),
    sweep(1, most, 1, repeat: most),
  )
  expect refusal(entries) == `"plans": can't stand for over 1000000 plans`
}

test "a wrong expectation is refused" {
  (classes, message) = each(
    (`[]`, `"plans[1].expect": must list one or more different classes`),
    (`["hung", "crashed", "hung"]`, `"plans[1].expect": must list one or more different classes`),
    (`["hung", "fine"]`, `"plans[1].expect[1]": must be recovered, corrupted, hung or crashed`),
    (`"hung"`, `"plans[1].expect": must be a list`),
  )
  expect refusal(`{"fault": "stretch", "expect": ` + classes + "}") == message
}

fn named(name: Str) -> Text {
  json.object().put("name", name).put("fault", "stretch").finish()
}

test "a name has 1 to 40 ASCII letters, digits, - or _" {
  expect refusal(named(each("a", "azAZ09-_", "x".repeat(40)))) == "accepted"
  expect refusal(named(each("", "x".repeat(41), "#0", "a b", "a,b", "a.b", "é", "a\n")))
    == `"plans[1].name": must be 1 to 40 ASCII letters, digits, - or _`
}

test "no two entries have the same name" {
  entries = [named("clock"), named("Clock"), `{"fault": "stretch"}`].join(",")
  expect refusal(entries) == "accepted"
  expect refusal("{entries}, {named("clock")}") == `"plans[4].name": is also the name of plans[1]`
}

fn seeded(seed: Str) -> Text { `{"fault": "stretch", "seed": ` + seed + "}" }

test "an entry's seed is a whole number from 0 to 2^64 - 1" {
  seed = each(u64(0), (1 << 53) + 1, 1 << 63, u64.max_value())
  expect parse(with_plans(seeded("{seed}"))).plans[0].seed == seed
}

test "any other seed is refused, by its entry" {
  seed = each("-1", "18446744073709551616", "1.5", "1.1678959366368088e19", `"5"`, "true", "[5]")
  expect refusal(seeded(seed)).starts_with(`"plans[1].seed": must be `)
}

test "an entry with a seed stands for one plan" {
  (fields, message) = each(
    (
      `5, "sweep_us": {"from": 9, "to": 9, "step": 1}`,
      `"plans[1]": can't have both seed and sweep_us`,
    ),
    (`0, "repeat": 2`, `"plans[1]": can't have both seed and a repeat above 1`),
    (`5, "repeat": 1, "sweep_us": null`, "accepted"),
    (`null, "repeat": 2, "sweep_us": {"from": 1, "to": 9, "step": 1}`, "accepted"),
  )
  expect refusal(seeded(fields)) == message
}

test "a campaign needs its own seed, even if every entry gives one" {
  source = with_plans(seeded("5")).replace(`"seed": 1234567,`, "")
  expect parse(source) fails json.Error { path: "seed", .. }
}

test "no two entries give the same seed, even for different faults" {
  entries = "{seeded("5")}, {seeded("6")}"
  expect refusal(entries) == "accepted"
  expect refusal(entries + `, {"fault": "stuck_low", "seed": 5}`)
    == `"plans[3].seed": is also the seed of plans[1]`
}

test "an entry can't give the seed that an earlier or a later plan gets for its number" {
  number = each(0, 3, 5, 7)
  kept = seeded("{seeds.for_plan(1_234_567, number)}")
  expect refusal([sweep(1, 3, 1), kept, sweep(1, 3, 1)].join(","))
    == `"plans[2].seed": is also the seed that plan `
      + "{number} gets for its number, so change the campaign's seed"
}

test "an entry may give the seed for a number whose plan doesn't use it" {
  (first, second) = each((1, 2), (2, 1), (3, 4))
  entries = [first, second].map(number => seeded("{seeds.for_plan(1_234_567, number)}"))
  expect refusal(entries.join(",")) == "accepted"
}

// A kept plan's seed is the one for a low number, so that it's often another plan's too.
type Seeding = derived(plans: Few) | kept(number: Few)

test "a campaign is refused just when two plans would share a seed" (drafts: List<Seeding>) {
  var entries = List<Text>(), wanted = List<u64>()
  for draft in drafts {
    match draft {
      :derived(count) => {
        entries.push(sweep(1, count, 1))
        for _ in 0..count { wanted.push(seeds.for_plan(1_234_567, wanted.size)) }
      }
      :kept(number) => {
        seed = seeds.for_plan(1_234_567, number)
        entries.push(seeded("{seed}"))
        wanted.push(seed)
      }
    }
  }

  source = with_plans(entries.join(","))
  if Set.of(wanted).size == wanted.size {
    expect parse(source).plans.map(plan => plan.seed) == wanted
  } else {
    expect parse(source) fails Mistake.seed_taken(_, _) | Mistake.seed_derived(_, _)
  }
}
