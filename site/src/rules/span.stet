// How long the town has to be lit for.
import ./day { midnight }

pub table Span | label: Str | days: Int {
  day          | "Day"      | 1
  week         | "Week"     | 7
}

pub fn Span.minutes(self) -> Int { @days * midnight }
