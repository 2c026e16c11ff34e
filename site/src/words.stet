// The page's figures and advice, as text.
import ./rules/grid { Spot }
import ./rules/span { Span, day_and_minute }
import ./rules/spill { Spill }
import ./rules/surface { Height, meter }
import ./rules/valley { Valley }
import ./rules/works { Verdict, Works }

pub fn height(decimeters: Height) -> Text { "{(decimeters + meter / 2).floor_div(meter)} m" }

pub fn distance(meters: Int) -> Text {
  if meters < 1000 { "{meters} m" } else { "{(F64(meters) / 1000.0).to_fixed(1)} km" }
}

expect [height(4124), height(4125), distance(999), distance(1260)]
  == ["412 m", "413 m", "999 m", "1.3 km"]

pub fn money(millions: Int) -> Text { "${millions.with_commas()}M" }

pub fn volume(cubic_meters: Int) -> Text {
  if cubic_meters < 1_000_000 { return "{cubic_meters.with_commas()} m³" }
  "{(F64(cubic_meters) / 1_000_000.0).to_fixed(1)} million m³"
}

expect [money(1200), volume(999_750), volume(12_480_000)]
  == ["$1,200M", "999,750 m³", "12.5 million m³"]

pub fn clock(minute: Int) -> Text { "{(minute / 60).zero_pad(2)}:{(minute % 60).zero_pad(2)}" }

pub fn duration(minutes: Int) -> Text { "{minutes / 60} h {minutes % 60} min" }

expect [clock(365), clock(1440), duration(365)] == ["06:05", "24:00", "6 h 5 min"]

pub const weekdays = ["Monday", "Tuesday", "Wednesday", "Thursday", "Friday", "Saturday", "Sunday"]

// What the clock shows at a time in a day or a week.
pub fn time_in(span: Span, time: Int) -> Text {
  (index, minute) = day_and_minute(time, span.days)
  if span == :day { clock(minute) } else { "{weekdays[index]} {clock(minute)}" }
}

pub fn when(span: Span, time: Int) -> Text {
  (index, minute) = day_and_minute(time, span.days)
  if span == :day { "at {clock(minute)}" } else { "on {weekdays[index]} at {clock(minute)}" }
}

expect [time_in(:day, 1440), time_in(:week, 1440), time_in(:week, 10_080), when(:week, 1439)]
  == ["24:00", "Tuesday 00:00", "Sunday 24:00", "on Monday at 23:59"]

pub table spill(kind: Spill) -> Text {
  :over_crest      => "over its crest"
  :round_end       => "round the wall's end"
  :over_other_dam  => "over the other dam"
  :off_map(meters) => "off the map, {distance(meters)} away"
  :saddle(meters)  => "over a saddle {distance(meters)} away"
}

pub type Tone = plain | good | bad
pub data Advice { tone: Tone, title: Text, detail: Text }

// What to do next, or what's wrong and how to mend it.
pub fn advice(valley: Valley, span: Span, works: Works, verdict: Verdict) -> Advice {
  match verdict {
    :missing(:tunnel) => tip(
      "Join the lakes",
      "Drag a tunnel from one to the other. It can only drain what's above its mouths, so aim for dark water.",
    )
    :missing(_) if works.dams.is_empty() => tip(
      "Dam a high valley",
      "Drag from hillside to hillside across a stream. A narrow place makes a cheap wall.",
    )
    :missing(_) => tip(
      "Now dam a second valley",
      "Look for one that's close by, but far above or below the first. The drop is what stores the power.",
    )
    :floods_houses => problem(
      "This drowns {houses(valley, works.flooded())}",
      "A design fails if a full lake covers any house. Lower the dam, or move it.",
    )
    :buries_houses => problem(
      "A wall runs through {houses(valley, works.buried())}",
      "Drag its ends clear of them.",
    )
    :holds_nothing(part) => problem(
      "{part.label} holds no water",
      "It has to cross a stream, with both ends up on the hillsides. Drag it out again.",
    )
    :one_lake => problem("Both dams hold the same lake", "Move one of them to another valley.")
    :too_level => problem(
      "The lakes are nearly level",
      "The water needs to fall at least 10 m, and hundreds would be better.",
    )
    :tunnel_misses(part) => problem(
      "The tunnel misses the lake behind {part.label}",
      "It needs one end in each lake. Drag an end into the water.",
    )
    :ready(_) => praise(
      "Ready to run",
      "Run the {span.name}, and see how long the lights stay on in {valley.town().name}.",
    )
  }
}

pub fn praise(title: Str, detail: Str) -> Advice { Advice { tone: :good, title, detail } }

pub fn tip(title: Str, detail: Str) -> Advice { Advice { tone: :plain, title, detail } }

pub fn problem(title: Str, detail: Str) -> Advice { Advice { tone: :bad, title, detail } }

fn houses(valley: Valley, lost: [Spot]) -> Text {
  places = valley.settlements.filter(place => place.houses.any(house => lost.has(house)))
  "{lost.size.with_noun("house", "houses")} in {places.map(place => place.name).join(" and ")}"
}
