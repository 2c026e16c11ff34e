import test_tabs { BrowserTab, css, wait }
import ./player { advice, detail, draw, draw_lines, finish, open_game, set_clock, total, upper }
import ./rules/designs { high_dam, low_dam, untuned_design }
import ./rules/samples { line }

with test_tabs

test "stars come from finishing a day, and a dearer win doesn't take them away" {
  set_time_limit(120s)
  tab = open_game()
  draw_lines(tab, untuned_design)
  tab.type("Height of Dam B", "20")
  finish(tab, :day)
  expect tab.count(css(".met")) == 0
  tab.type("Height of Dam B", "100")
  finish(tab, :day)
  expect detail(tab).starts_with("Save ${371 - 219}M to meet the budget.")
  expect tab.count(css(".met")) == 1
  tab.type("Height of Dam B", "37")
  finish(tab, :day)
  expect detail(tab) == "You beat the surveyor by $7M. Try another valley."
  expect total(tab) == "$168M"
  tab.type("Height of Dam B", "57")
  finish(tab, :day)
  expect detail(tab).ends_with("Save ${202 - 174}M more to beat the surveyor.")
  tab.reload()
  expect tab.count(css(".met")) == 3 and tab.is_visible("Best so far: $168M")
  expect total(tab) == "$202M"
}

test "a meter too much, in the middle of a winning day, drowns the village and earns nothing" {
  set_time_limit(120s)
  tab = open_game()
  tab.set_frame_rate(2)
  draw(tab, high_dam)
  draw(tab, line(56, 44, 56, 52))
  tab.type("Height of Dam B", "7")
  draw(tab, line(70, 24, 58, 48))
  set_clock(tab, :day, 1200)
  tab.click("Resume")
  tab.type("Height of Dam B", "8")
  wait(5s)
  expect advice(tab) == "This drowns 13 houses in Kelthwaite" and tab.count(css(".met")) == 0
  expect tab.is_disabled("Run the day") and tab.is_disabled("Time of day")
  tab.type("Height of Dam B", "7")
  finish(tab, :day)
  expect tab.count(css(".met")) == 3
}

test "each valley keeps its own design, and leaving one ends its day and its history" {
  set_time_limit(120s)
  tab = open_game()
  draw_lines(tab, untuned_design)
  finish(tab, :day)
  tab.click("Next valley")
  wait(1s)
  expect tab.address().ends_with("?valley=2") and advice(tab) == "Dam a high valley"
  expect tab.is_disabled("Undo") and tab.count(css(".met")) == 0
  expect tab.attribute("Draw Dam A", "aria-pressed") == "true"
  tab.click("Previous valley")
  wait(1s)
  expect total(tab) == "$202M" and advice(tab) == "Ready to run"
  expect tab.texts(css(".reading")) == ["2,035 MWh needed"]
}

test "a half-drawn design carries on after a reload" {
  set_time_limit(120s)
  tab = open_game()
  draw(tab, low_dam)
  tab.reload()
  expect total(tab) == "$57M" and tab.attribute("Draw Dam B", "aria-pressed") == "true"
}

test "two tabs keep each other's work, and a bad address opens the last valley" {
  set_time_limit(120s)
  (first, second) = (open_game("/?valley=1"), open_game("/?valley=3"))
  draw(first, low_dam)
  draw(second, low_dam)
  first.reload()
  expect total(first) == "$57M"
  first.visit("/?valley=1000")
  expect first.texts(css("nav span")) == ["Valley 3 Dun Fells"]
}

test "a drag in an older tab doesn't erase a design that was drawn in another" {
  set_time_limit(120s)
  (older, newer) = (open_game(), open_game())
  draw_lines(newer, untuned_design)
  draw(older, line(10, 10, 20, 10))
  older.click("Undo")
  newer.reload()
  expect total(newer) == "$202M"
}

type Change = draw_dam | move_end | slide | trim | undo | redo | clear

fn make(tab: BrowserTab, change: Change) {
  match change {
    :draw_dam => draw(tab, low_dam)
    :move_end => draw(tab, line(64, 64, 65, 64))
    :slide => tab.type("Height of Dam A", "100")
    :trim => tab.click(css(".part .link"))
    :undo => tab.click("Undo")
    :redo => tab.click("Redo")
    :clear => tab.click("Clear")
  }
}

fn cards(tab: BrowserTab) -> List<Text> { tab.texts(css(".price, .height span")) }

test "tabs on one valley share every change, and neither can undo the other's" {
  set_time_limit(240s)
  tabs = [open_game(), open_game()]
  for (turn, change) in [
    (0, Change.draw_dam),
    (1, :move_end),
    (0, :slide),
    (1, :trim),
    (1, :undo),
    (1, :redo),
    (0, :clear),
  ] {
    (tab, other) = (tabs[turn], tabs[1 - turn])
    before = cards(tab)
    make(tab, change)
    expect cards(tab) != before and cards(other) == cards(tab)
    expect other.is_disabled("Undo") and other.is_disabled("Redo")
  }
}

test "a tab that slept through another's save catches up when it wakes" {
  set_time_limit(120s)
  tab = open_game("/?valley=999")
  tab.hide()
  tab.store(:local, "two-lakes", old_save, is_heard: false)
  tab.show()
  expect total(tab) == "$218M"
}

test "a tab that never hears of another's save still shows what it saved itself" {
  set_time_limit(120s)
  tab = open_game("/?valley=999")
  tab.store(:local, "two-lakes", old_save, is_heard: false)
  draw(tab, low_dam)
  shown = cards(tab)
  tab.reload()
  expect cards(tab) == shown
}

test "a design that couldn't be saved stays on the map when its tab is hidden and shown" {
  set_time_limit(120s)
  tab = open_game()
  draw(tab, high_dam)
  tab.set_storage_full(true)
  draw(tab, low_dam)
  tab.hide()
  tab.show()
  expect total(tab) == "${48 + 57}M" and tab.is_enabled("Undo")
}

test "a design that couldn't be saved stays on the map when another valley is saved" {
  set_time_limit(120s)
  tab = open_game()
  tab.set_storage_full(true)
  draw(tab, low_dam)
  tab.set_storage_full(false)
  tab.store(:local, "two-lakes", old_save)
  expect total(tab) == "$57M" and tab.is_enabled("Undo")
}

test "a save for another valley leaves this one's day and its Undo alone" {
  set_time_limit(120s)
  (first, second) = (open_game("/?valley=1"), open_game("/?valley=3"))
  draw_lines(first, untuned_design)
  set_clock(first, :day, 600)
  draw(second, low_dam)
  expect first.value("Time of day") == "600" and first.is_enabled("Undo")
}

test "a saved design that's off the map is set aside" {
  set_time_limit(120s)
  tab = open_game()
  draw(tab, low_dam)
  text = tab.stored(:local, "two-lakes") else panic("the design should be saved")
  tab.store(:local, "two-lakes", text.replace("64", "640"))
  tab.reload()
  expect advice(tab) == "Dam a high valley"
}

// A save as the first release wrote it, with the surveyor's design for the last valley.
const old_save = `{"last_opened":999,"attempts":[[999,{"design":{`
  + `"dam_a":{"line":{"from":{"x":67,"y":75},"to":{"x":72,"y":80}},"height":50},`
  + `"dam_b":{"line":{"from":{"x":118,"y":70},"to":{"x":125,"y":63}},"height":50},`
  + `"tunnel":{"from":{"x":69,"y":78},"to":{"x":123,"y":64}}},"best_cost":218}]]}`

test "an old save still has its price and its stars, and runs the day that the atlas gives" {
  set_time_limit(120s)
  tab = open_game()
  tab.store(:local, "two-lakes", old_save)
  tab.reload()
  expect total(tab) == "$218M" and tab.is_visible("Best so far: $218M")
  expect tab.count(css(".met")) == 2 and tab.has_text(css(".brief"), "needs 360 MW")
  finish(tab, :day)
  expect advice(tab) == "★★ The lights stayed on for all 18 hours"
  expect upper(tab) == "987,220 m³"
}
