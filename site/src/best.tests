// Each valley keeps the design that set its best price.
import test_tabs { BrowserTab, css, wait }
import ./player { advice, draw_scheme, open_game, total }

with test_tabs

const bring_back = "Bring back best"

fn set_heights(tab: BrowserTab, dam_a: Int, dam_b: Int) {
  tab.type("Height of Dam A", "{dam_a}")
  tab.type("Height of Dam B", "{dam_b}")
}

fn heights(tab: BrowserTab) -> (Text, Text) {
  (tab.value("Height of Dam A"), tab.value("Height of Dam B"))
}

fn finish(tab: BrowserTab) { tab.type("Time of day", "1440") }

fn win_at_168(tab: BrowserTab) {
  draw_scheme(tab)
  set_heights(tab, 51, 37)
  finish(tab)
}

test "a winner comes back after Clear and a reload, as one step for Undo" {
  set_time_limit(120s)
  tab = open_game()
  win_at_168(tab)
  expect tab.count(css(".met")) == 3 and tab.is_visible("Best so far: $168M")
  expect not tab.is_visible(bring_back)
  tab.click("Clear")
  tab.reload()
  tab.click(bring_back)
  expect heights(tab) == ("51", "37") and total(tab) == "$168M"
  expect advice(tab) == "Ready to run" and not tab.is_visible(bring_back)
  tab.click("Undo")
  expect total(tab) == "$0M" and advice(tab) == "Dam a high valley"
  tab.click("Redo")
  expect total(tab) == "$168M"
}

// The scheme at some other heights. Two of these win at the same price.
table Plan      | dam_a: Int | dam_b: Int | cost: Int | wins: Bool {
  too_low       | 51         | 34         | 165       | false
  cheapest      | 51         | 35         | 166       | true
  cheap         | 51         | 37         | 168       | true
  just_as_cheap | 52         | 35         | 168       | true
  dear          | 51         | 57         | 202       | true
}

type Detour = stay | stop_short | clear | reload | other_valley | other_tab

fn shows(tab: BrowserTab, plan: Plan) -> Bool {
  heights(tab) == ("{plan.dam_a}", "{plan.dam_b}") and total(tab) == "${plan.cost}M"
}

test "whatever a player does between days, the first of the cheapest winners can be had back" (
  rounds: [(Plan, Detour); 5],
) {
  set_time_limit(240s)
  tabs = [open_game("/?valley=1"), open_game("/?valley=1")]
  var turn = 0, finished = List<Plan>()
  draw_scheme(tabs[turn])
  for (plan, detour) in rounds {
    tab = tabs[turn]
    set_heights(tab, plan.dam_a, plan.dam_b)
    tab.type("Time of day", if detour == :stop_short { "1439" } else { "1440" })
    if detour != :stop_short { finished.push(plan) }
    best = finished.filter(run => run.wins).sorted_by(run => run.cost).first()

    match detour {
      :stay | :stop_short => {}
      :clear => tab.click("Clear")
      :reload => tab.reload()
      :other_valley => for step in ["Next valley", "Previous valley"] {
        tab.click(step)
        wait(1s)
      }
      :other_tab => turn = 1 - turn
    }

    is_offered = best is not none and (detour == :clear or best != plan)
    for either in tabs {
      expect either.texts(css(".brief small")).join("")
        == (best.map(run => "Best so far: ${run.cost}M") else "")
      expect either.is_visible(bring_back) == is_offered
    }

    if is_offered and best is some(winner) {
      tabs[turn].click(bring_back)
      expect tabs.all(either => shows(either, winner))
      finish(tabs[turn])
      expect advice(tabs[turn]).ends_with("The lights stayed on for all 18 hours")
    } else if detour == :clear {
      draw_scheme(tab)
    }
  }
}
