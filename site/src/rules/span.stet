// How long the town has to be lit for. Everywhere, a `time` is in minutes since a run began, and a
// `minute` is a time of day.
import ./day { midnight }

pub table Span | label: Str | days: Int {
  day          | "Day"      | 1
  week         | "Week"     | 7
}

// The time at which a run of this length ends.
pub fn Span.end(self) -> Int { @days * midnight }

// Which of this many days a time falls in, and its minute there. Only the last day has a 24:00.
pub fn day_and_minute(time: Int, days: Int) -> (Int, Int) {
  index = min(time / midnight, days - 1)
  (index, time - index * midnight)
}
