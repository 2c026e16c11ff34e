// Each valley keeps the design that set its best price.
import test_tabs { BrowserTab, css }
import ./player { advice, draw_scheme, open_game, total }

with test_tabs

const bring_back = "Bring back best"

fn set_heights(tab: BrowserTab, dam_a: Int, dam_b: Int) {
  tab.type("Height of Dam A", "{dam_a}")
  tab.type("Height of Dam B", "{dam_b}")
}

fn heights(tab: BrowserTab) -> (Text, Text) {
  (tab.value("Height of Dam A"), tab.value("Height of Dam B"))
}

fn finish(tab: BrowserTab) { tab.type("Time of day", "1440") }

fn win_at_168(tab: BrowserTab) {
  draw_scheme(tab)
  set_heights(tab, 51, 37)
  finish(tab)
}

test "a winner comes back after Clear and a reload, as one step for Undo" {
  set_time_limit(120s)
  tab = open_game()
  win_at_168(tab)
  expect tab.count(css(".met")) == 3 and tab.is_visible("Best so far: $168M")
  expect not tab.is_visible(bring_back)
  tab.click("Clear")
  tab.reload()
  tab.click(bring_back)
  expect heights(tab) == ("51", "37") and total(tab) == "$168M"
  expect advice(tab) == "Ready to run" and not tab.is_visible(bring_back)
  tab.click("Undo")
  expect total(tab) == "$0M" and advice(tab) == "Dam a high valley"
  tab.click("Redo")
  expect total(tab) == "$168M"
}
