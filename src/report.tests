test "no total has a comma, and only one plan is singular" {
  (count, start) = each((0, "0 plans"), (1, "1 plan"), (2000, "2000 plans"))
  expect totals(List.filled(count, Finding.bus_idle))
    == "{start}: {count} recovered, 0 corrupted, 0 hung, 0 crashed"
}
