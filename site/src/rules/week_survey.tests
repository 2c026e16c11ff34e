test "the search still finds the design that's in weeks.csv" {
  set_time_limit(120s)
  valley = Valley(1)
  expect survey_week(valley) == valley.benchmark_for(:week)?.design
}
