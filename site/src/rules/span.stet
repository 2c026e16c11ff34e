// How long the town has to be lit for, and the weather that comes with that.
import ./day { Wind, midnight, usual_wind }

pub table Span | label: Str | days: Int {
  day          | "Day"      | 1
  week         | "Week"     | 7
}

// From Monday to Sunday. The valleys take these in turn.
const weeks_of_wind: List<List<Wind>> = [
  [5, 4, 1, 4, 2, 2, 4],
  [6, 2, 2, 2, 4, 3, 3],
  [3, 4, 6, 0, 4, 3, 3],
]

pub fn Span.minutes(self) -> Int { @days * midnight }

// The usual wind on each night, in the valley that has this number.
pub fn Span.winds(self, number: Int) -> List<Wind> {
  claim result.size == @days

  match self {
    :day => [usual_wind]
    :week => weeks_of_wind[(number - 1) % weeks_of_wind.size]
  }
}
