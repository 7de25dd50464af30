{
  "seed": 42,
  "deadline_us": 25000,
  "time_limit_ms": 5000,
  "plans": [
    {"name": "clock", "fault": "stretch", "sweep_us": {"from": 5000, "to": 30000, "step": 5000},
      "repeat": 3, "expect": ["recovered", "hung"]},
    {"name": "never-lets-go", "fault": "stretch", "expect": ["hung"]},
    {"name": "data", "fault": "stuck_low", "sweep_us": {"from": 100, "to": 1400, "step": 300},
      "repeat": 2, "expect": ["recovered"]}
  ]
}
