// What's kept of a player's work on one valley: the latest design, and the best.
import json { Json }
import ./design { Design }
import ./run { run_days }
import ./span { Span }
import ./valley { Number, Valley }
import ./wall { Millions }
import ./weather { Weather }

// A design that lights a valley all day or all week, and its price. Only `Win.of` makes one.
pub check Win { pub number: Number, pub span: Span, pub design: Design, pub cost: Millions }

// The weather isn't saved, so a design has to last under the usual wind as well as the one that's
// set. Otherwise one that needs a gale would be kept as the best, and go dark when it's brought
// back.
pub fn Win.of(valley: Valley, span: Span, weather: Weather, design: Design) -> Win? {
  spec peak = valley.benchmark.peak
  claim if span == :day {
    (result is not none)
      == (valley.build(design).verdict() is :ready(scheme)
        and scheme.plant.run(peak).lights_out == 24 * 60)
  }

  claim if span == :week {
    (result is not none)
      == (valley.build(design).verdict() is :ready(scheme)
        and run_days(scheme.plant, peak, Weather.usual(valley.number).nights).days
            .count(day => day.lights_out == 24 * 60)
          == 7
        and run_days(scheme.plant, peak, weather.nights).days
            .count(day => day.lights_out == 24 * 60)
          == 7)
  }

  claim if result is some(win) {
    win.number == valley.number
      and win.span == span
      and win.design == design
      and win.cost == valley.build(design).cost()
  }

  works = valley.build(design)
  :ready(scheme) = works.verdict() else return none
  if not run_days(scheme.plant, valley.benchmark.peak, weather.winds(span)).is_won() { return none }
  if valley.usual_blackout(span, scheme.plant) is not none { return none }
  Win { number: valley.number, span, design, cost: works.cost() }
}

// An older save may have a best price without its design.
pub type Attempt {
  pub readonly design: Design = Design {},
  pub readonly best_cost: Millions? = none,
  pub readonly best_design: Design? = none,
}
  claim every method { loses_no_winner(old self, self) }

pub Attempt is Json

// The best price never rises, and the design that has it only gives way to a cheaper one.
spec fn loses_no_winner(before: Attempt, after: Attempt) -> Bool {
  was = before.best_cost else return true
  now = after.best_cost else return false
  if now < was { return after.best_design is not none }
  now == was and (before.best_design is none or after.best_design == before.best_design)
}

pub fn Attempt.new() -> Attempt { Attempt {} }

pub fn Attempt.redraw(edit self, design: Design) {
  claim identical(self, Attempt { ..old self, design })

  @design = design
}

pub fn Attempt.record(edit self, win: Win) {
  // The price and the design are kept together, or neither is.
  claim identical(self, old self)
    or identical(self, Attempt { ..old self, best_cost: win.cost, best_design: win.design })

  // A win is only passed over for a lower price, or for a design that's kept at the same one.
  claim @best_cost is some(best)
    and (best < win.cost or (best == win.cost and @best_design is not none))

  if @best_cost is some(best) {
    if best < win.cost or (best == win.cost and @best_design is not none) { return }
  }

  @best_cost = win.cost
  @best_design = win.design
}
