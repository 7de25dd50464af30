fn with_plans(plans: Str) -> Text {
  `{"seed": 1234567, "deadline_us": 500, "time_limit_ms": 2000, "plans": [` + plans + "]}"
}

test "a plan gets its own seed, and the campaign's deadline unless it has one" {
  entries = `{"fault": "stretch", "duration_us": 40}, {"fault": "stuck_low", "deadline_us": 9}`
  [first, second] = parse(with_plans(entries)) else panic("there are two plans")
  expect first == Plan {
    index: 0,
    fault: :stretch,
    duration_us: 40,
    seed: 6_457_827_717_110_365_317,
    deadline: 500us,
    time_limit: 2s,
  }

  expect second == Plan {
    index: 1,
    fault: :stuck_low,
    duration_us: none,
    seed: 3_203_168_211_198_807_973,
    deadline: 9us,
    time_limit: 2s,
  }
}

test "a mistake in a plan is refused" {
  entry = each(
    `{}`,
    `{"fault": "melt"}`,
    `{"fault": "stretch", "duration": 40}`,
    `{"fault": "stretch", "duration_us": 0}`,
    `{"fault": "stretch", "deadline_us": -1}`,
  )
  expect parse(with_plans(entry)) fails json.Error { .. }
}

test "a campaign has to give its seed, its deadline and its time limit" {
  setting = each(`"seed": 1234567,`, `"deadline_us": 500,`, `"time_limit_ms": 2000,`)
  expect parse(with_plans("").replace(setting, "")) fails json.Error { .. }
}

test "the largest numbers are accepted" {
  source = `{"seed": 18446744073709551615, "deadline_us": 9223372036854775807, `
    + `"time_limit_ms": 9223372036854775807, "plans": [{"fault": "stuck_high"}]}`
  plan = parse(source)[0]
  expect plan.deadline > 1_000_000h and plan.time_limit > 1_000_000h
}
