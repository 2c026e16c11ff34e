// What the browser remembers between visits.
import json { Json }
import storage
import ./game
import ./rules/attempt { Attempt, Win }
import ./rules/design { Design }
import ./rules/span { Span }
import ./rules/valley { Number }
import ./rules/wall { Millions }

data Progress { last_opened: Number = 1, attempts: Map<Int, Attempt> = Map() }
Progress is Json

live saved = storage.slot("two-lakes", Progress {}, on.outside_change: game.follow_save())

// The weeks have a slot of their own, or a tab that's running an older release would drop them when
// it saves. Only their wins are used, since the design on the map is saved with the day.
data Weeks { attempts: Map<Int, Attempt> = Map() }
Weeks is Json

live weeks = storage.slot("two-lakes-weeks", Weeks {})

// A tab that the browser has frozen isn't told of other tabs' saves.
task catch_up {
  loop {
    await Window.wait_for(["visibilitychange"])
    @saved.read_again()
    @weeks.read_again()
  }
}

pub fn last_opened() -> Number { @saved.value.last_opened }

pub fn design_for(number: Number) -> Design {
  @saved.value.attempts.get(number)?.design else Design {}
}

fn attempt_at(number: Number, span: Span) -> Attempt? {
  match span {
    :day => @saved.value.attempts.get(number)
    :week => @weeks.value.attempts.get(number)
  }
}

// The price of the cheapest design that has lit this valley all day, or all week.
pub fn best_cost(number: Number, span: Span) -> Millions? { attempt_at(number, span)?.best_cost }

// The design that set that price, unless an older save has only the price.
pub fn best_design(number: Number, span: Span) -> Design? { attempt_at(number, span)?.best_design }

pub fn save_design(number: Number, drawn: Design) {
  @saved.change(it => {
    it.last_opened = number
    it.attempts.get_or_insert(number, Attempt()).redraw(drawn)
  })
}

pub fn save_win(win: Win) {
  match win.span {
    :day => @saved.change(it => it.attempts.get_or_insert(win.number, Attempt()).record(win))
    :week => @weeks.change(it => it.attempts.get_or_insert(win.number, Attempt()).record(win))
  }
}
