{
  "seed": 42,
  "deadline_us": 25000,
  "time_limit_ms": 5000,
  "plans": [
    {"fault": "stretch", "duration_us": 400},
    {"fault": "stretch", "duration_us": 400, "deadline_us": 300},
    {"fault": "stretch"},
    {"fault": "stuck_high", "duration_us": 90},
    {"fault": "stuck_low", "duration_us": 5000}
  ]
}
