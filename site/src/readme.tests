// The example in README.md, step by step.
import test_tabs { css, wait }
import ./player { advice, card, draw, open_game, point, record, total }
import ./rules/design { Part }
import ./rules/designs { high_dam, low_dam }
import ./rules/grid { Spot }
import ./rules/valley { Valley }

with test_tabs

test "a newcomer who follows README.md wins valley 1, at its price and with its stars" {
  set_time_limit(120s)
  tab = open_game("/?valley=1")
  tab.set_frame_rate(2)
  hints = Valley(1).benchmark.design
  expect hints.line(:dam_a) == high_dam and hints.line(:dam_b) == low_dam
  for (part, hint, price) in [(Part.dam_a, high_dam, "$48M"), (Part.dam_b, low_dam, "$57M")] {
    draw(tab, hint)
    expect card(tab, part).contains(price)
  }

  point(tab, Spot { x: 69, y: 25 })
  expect tab.texts(css(".ground")) == ["Ground 539 m"]
  tab.pointer_down()
  point(tab, Spot { x: 60, y: 66 })
  expect tab.texts(css(".ground")) == ["Ground 383 m"]
  tab.pointer_up()
  expect advice(tab) == "Ready to run"
  expect tab.texts(css(".part-tunnel .price")) == ["$91M"]

  tab.type("Height of Dam B", "37")
  expect total(tab) == "$162M"
  tab.click("Run the day")
  wait(17s)
  expect advice(tab) == "★★★ The lights stayed on for all 18 hours"
  expect record(tab) == (3, "Best so far: $162M")
}
