// Each valley keeps the design that set its best price.
import random
import test_tabs { BrowserTab, css, wait }
import ./player {
  advice, bring_back, draw, draw_lines, finish, open_game, record, set_clock, total,
}
import ./rules/designs { untuned_design }
import ./rules/samples { line }

with test_tabs

fn set_heights(tab: BrowserTab, dam_a: Int, dam_b: Int) {
  tab.type("Height of Dam A", "{dam_a}")
  tab.type("Height of Dam B", "{dam_b}")
}

fn heights(tab: BrowserTab) -> (Text, Text) {
  (tab.value("Height of Dam A"), tab.value("Height of Dam B"))
}

fn win_at_168(tab: BrowserTab) {
  draw_lines(tab, untuned_design)
  set_heights(tab, 51, 37)
  finish(tab, :day)
}

test "a winner comes back after Clear and a reload, as one step for Undo" {
  set_time_limit(120s)
  tab = open_game()
  win_at_168(tab)
  expect tab.count(css(".met")) == 3 and tab.is_visible("Best so far: $168M")
  expect not tab.is_visible(bring_back)
  tab.click("Clear")
  tab.reload()
  tab.click(bring_back)
  expect heights(tab) == ("51", "37") and total(tab) == "$168M"
  expect advice(tab) == "Ready to run" and not tab.is_visible(bring_back)
  tab.click("Undo")
  expect total(tab) == "$0M" and advice(tab) == "Dam a high valley"
  tab.click("Redo")
  expect total(tab) == "$168M"
}

// untuned_design, at various heights. Two of these win at the same price.
table Plan      | dam_a: Int | dam_b: Int | cost: Int | wins: Bool {
  too_low       | 51         | 34         | 165       | false
  cheapest      | 51         | 35         | 166       | true
  cheap         | 51         | 37         | 168       | true
  just_as_cheap | 52         | 35         | 168       | true
  dear          | 51         | 57         | 202       | true
}

type Detour = stay | stop_short | clear | reload | other_valley | other_tab

fn shows(tab: BrowserTab, plan: Plan) -> Bool {
  heights(tab) == ("{plan.dam_a}", "{plan.dam_b}") and total(tab) == "${plan.cost}M"
}

// A game takes several seconds in Chromium, so this draws a few from fixed seeds.
test "whatever a player does between days, the first of the cheapest winners can be had back" {
  set_time_limit(240s)
  var rng = random.new(each(1, 2, 3, 4, 5, 6))
  tabs = [open_game("/?valley=1"), open_game("/?valley=1")]
  var turn = 0, finished = List<Plan>()
  draw_lines(tabs[turn], untuned_design)
  for _ in 0..6 {
    (plan, detour) = (Plan.all[rng.below(Plan.all.size)], Detour.all[rng.below(Detour.all.size)])
    tab = tabs[turn]
    set_heights(tab, plan.dam_a, plan.dam_b)
    set_clock(tab, :day, if detour == :stop_short { 1439 } else { 1440 })
    if detour != :stop_short { finished.push(plan) }
    best = finished.filter(run => run.wins).sorted_by(run => run.cost).first()

    match detour {
      :stay | :stop_short => {}
      :clear => tab.click("Clear")
      :reload => tab.reload()
      :other_valley => for step in ["Next valley", "Previous valley"] {
        tab.click(step)
        wait(1s)
      }
      :other_tab => turn = 1 - turn
    }

    is_offered = best is not none and (detour == :clear or best != plan)
    for either in tabs {
      expect record(either).1 == (best.map(run => "Best so far: ${run.cost}M") else "")
      expect either.is_visible(bring_back) == is_offered
    }

    if is_offered and best is some(winner) {
      tabs[turn].click(bring_back)
      expect tabs.all(either => shows(either, winner))
      finish(tabs[turn], :day)
      expect advice(tabs[turn]).ends_with("The lights stayed on for all 18 hours")
    } else if detour == :clear {
      draw_lines(tab, untuned_design)
    }
  }
}

test "only a cheaper win that's been run to midnight replaces the best, in its own valley" {
  set_time_limit(120s)
  tab = open_game()
  win_at_168(tab)
  for plan in [Plan.dear, Plan.too_low, Plan.just_as_cheap] {
    set_heights(tab, plan.dam_a, plan.dam_b)
    finish(tab, :day)
    expect shows(tab, plan) and advice(tab).starts_with("★") == plan.wins
  }

  tab.click(bring_back)
  expect shows(tab, :cheap)

  tab.type("Height of Dam B", "35")
  expect total(tab) == "$166M" and tab.is_visible("Forecast: lit all day")
  expect tab.is_visible("Best so far: $168M")
  finish(tab, :day)
  expect tab.is_visible("Best so far: $166M")
  tab.type("Height of Dam B", "57")
  tab.click("Next valley")
  wait(1s)
  expect tab.address().ends_with("?valley=2") and not tab.is_visible(bring_back)
  tab.click("Previous valley")
  wait(1s)
  tab.click(bring_back)
  expect shows(tab, :cheapest)
}

test "one tab's winner can be brought back in another, and both then show it" {
  set_time_limit(120s)
  (first, second) = (open_game(), open_game())
  win_at_168(first)
  first.click("Clear")
  second.click(bring_back)
  expect shows(first, :cheap) and shows(second, :cheap)
  expect first.is_disabled("Undo") and second.is_enabled("Undo")
}

test "a dearer win in a tab that never heard of the best doesn't replace it" {
  set_time_limit(120s)
  tab = open_game()
  win_at_168(tab)
  with_winner = tab.stored(:local, "two-lakes")
  tab.store(:local, "two-lakes", none)
  draw_lines(tab, untuned_design)
  tab.store(:local, "two-lakes", with_winner, is_heard: false)
  finish(tab, :day)
  tab.click("Clear")
  tab.reload()
  tab.click(bring_back)
  expect shows(tab, :cheap) and tab.is_visible("Best so far: $168M")
}

test "a day that's played out keeps its design, and bringing that back stops another day" {
  set_time_limit(120s)
  tab = open_game()
  tab.set_frame_rate(2)
  draw_lines(tab, untuned_design)
  tab.click("Run the day")
  wait(20s)

  // Only the tunnel differs.
  draw(tab, line(70, 24, 70, 21))
  tab.click("Run the day")
  wait(1s)
  expect advice(tab) == "Pumping uphill" and total(tab) != "$202M"
  tab.click(bring_back)
  wait(1s)
  expect advice(tab) == "Ready to run" and shows(tab, :dear)
}

test "the button moves no slider, and is a step of its own between changes to one" {
  set_time_limit(120s)
  tab = open_game()
  win_at_168(tab)
  slider = tab.bounding_box("Height of Dam B")
  tab.type("Height of Dam B", "40")
  expect tab.is_visible(bring_back) and tab.bounding_box("Height of Dam B") == slider
  tab.press_in(bring_back, "enter")
  tab.press("ctrl+z")
  expect heights(tab) == ("51", "40")
  tab.click(bring_back)
  tab.type("Height of Dam B", "45")
  for height in ["37", "40"] {
    tab.click("Undo")
    expect heights(tab) == ("51", height)
  }
}

// A save from before designs were kept, with untuned_design on the map and a lower best price.
const price_only_save = `{"last_opened":1,"attempts":[[1,{"design":{`
  + `"dam_a":{"line":{"from":{"x":67,"y":25},"to":{"x":71,"y":29}},"height":51},`
  + `"dam_b":{"line":{"from":{"x":57,"y":64},"to":{"x":64,"y":64}},"height":57},`
  + `"tunnel":{"from":{"x":70,"y":24},"to":{"x":60,"y":68}}},"best_cost":168}]]}`

test "an old save's price has no button until a win at that price supplies the design" {
  set_time_limit(120s)
  tab = open_game()
  tab.store(:local, "two-lakes", price_only_save)
  tab.reload()
  expect tab.count(css(".met")) == 3 and shows(tab, :dear)
  expect tab.is_visible("Best so far: $168M") and not tab.is_visible(bring_back)
  finish(tab, :day)
  expect tab.is_visible("Best so far: $168M") and not tab.is_visible(bring_back)
  tab.type("Height of Dam B", "37")
  expect not tab.is_visible(bring_back)
  finish(tab, :day)
  tab.click("Clear")
  tab.click(bring_back)
  expect shows(tab, :cheap)
}
