import test_tabs { BrowserTab, css }
import ./player { advice, card, draw, finish, open_game, total }
import ./rules/design { Part }
import ./rules/designs { dam_below_village }
import ./rules/samples { line }

with test_tabs

fn quotes(tab: BrowserTab, part: Part, height: Int) -> Bool {
  card(tab, part).ends_with("The surveyor's dam here is {height} m tall.")
}

fn is_silent(tab: BrowserTab) -> Bool { not tab.has_text(css(".parts"), "surveyor") }

test "traced hints that drown a house give the surveyor's heights, and those win" {
  set_time_limit(120s)
  tab = open_game("/?valley=6")
  tab.click("Hints")
  draw(tab, line(52, 8, 55, 5))
  draw(tab, line(43, 59, 43, 62))
  expect tab.value("Height of Dam A") == "35" and tab.value("Height of Dam B") == "59"
  expect advice(tab) == "This drowns 1 house in Wetherthwaite"
  expect quotes(tab, :dam_a, 30) and quotes(tab, :dam_b, 50)

  tab.type("Height of Dam A", "30")
  tab.type("Height of Dam B", "50")
  draw(tab, line(54, 7, 44, 60))
  finish(tab, :day)
  expect tab.count(css(".met")) == 2 and total(tab) == "$156M"
  expect quotes(tab, :dam_a, 30) and quotes(tab, :dam_b, 50)
  tab.click("Hints")
  expect is_silent(tab)
}

test "the height goes by where a dam stands, and not by its letter" {
  set_time_limit(120s)
  tab = open_game("/?valley=6")
  tab.click("Hints")
  draw(tab, line(43, 59, 43, 62))
  expect quotes(tab, :dam_a, 50) and tab.count(css(".hint")) == 1
}

test "a dam that leaves both hints on the map says nothing of the surveyor" {
  set_time_limit(120s)

  // The second lies along a hint's own hillside, and holds no water.
  (dam, holds) = each((dam_below_village, "million m³"), (line(57, 64, 57, 60), "Holds no water"))
  tab = open_game()
  draw(tab, dam)
  expect card(tab, :dam_a).contains(holds) and tab.count(css(".hint")) == 2 and is_silent(tab)
}

// The surveyor's dams here are 50 m tall at (80, 49), and 30 m tall at (72, 61).
test "a dam that has taken the place of both hints gives the nearer one's height" {
  set_time_limit(120s)
  (dam, height) = each((line(80, 47, 74, 63), 50), (line(80, 47, 71, 63), 30))
  tab = open_game("/?valley=642")
  tab.click("Hints")
  draw(tab, dam)
  tab.type("Height of Dam A", "120")
  expect tab.count(css(".hint")) == 0 and quotes(tab, :dam_a, height)
}
