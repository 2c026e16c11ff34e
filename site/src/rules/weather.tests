test "the valleys take three weeks of wind in turn, and all have the same day" {
  (number, winds) = each(
    (1, "5414224"),
    (2, "6222433"),
    (3, "3460433"),
    (4, "5414224"),
    (998, "6222433"),
    (999, "3460433"),
  )

  expect Weather.usual(number).winds(:week).map(wind => "{wind}").join("") == winds
  expect Weather.usual(number).winds(:day) == [3]
}

test "setting a night leaves the other nights, and the single day, as they were" {
  var weather = Weather.usual(2)
  weather.set(6, 0)
  expect weather.winds(:week) == [6, 2, 2, 2, 4, 3, 0] and weather.winds(:day) == [3]
  weather.set(6, 3)
  expect weather == Weather.usual(2)
}
