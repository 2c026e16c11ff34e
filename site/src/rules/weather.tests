test "setting a night leaves the other nights, and the single day, as they were" {
  var weather = Weather.usual(2)
  weather.set(6, 0)
  expect weather.winds(:week) == [6, 2, 2, 2, 4, 3, 0] and weather.winds(:day) == [3]
  weather.set(6, 3)
  expect weather == Weather.usual(2)
}
