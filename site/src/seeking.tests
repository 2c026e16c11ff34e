// Setting the clock by pressing the chart, or dragging along it.
import test_tabs { BrowserTab, css }
import ./player { open_game }
import ./rules/run { at }
import ./rules/span { Span }
import ./week { build_winner, reading, record }

with test_tabs

const chart = css(".chart")

fn open_winner(width: Int, height: Int) -> BrowserTab {
  tab = open_game("/?valley=1&run=week")
  build_winner(tab)
  tab.resize(width, height)
  tab
}

// How far along the chart a time is drawn, in pixels.
fn across(tab: BrowserTab, span: Span, time: Int) -> F64 {
  drawing = tab.bounding_box(css(".chart svg"))
  drawing.x - tab.bounding_box(chart).x + drawing.width * F64(time) / F64(span.minutes())
}

fn clock(tab: BrowserTab, span: Span) -> Int {
  tab.value("Time of {span.name}").to_int() else panic("a slider has a number")
}

fn press(tab: BrowserTab, x: F64) {
  tab.point_at(chart, x, 30.0)
  tab.pointer_down()
}

test "a press on the chart sets the clock to the time that's under it" {
  set_time_limit(120s)
  (width, height, week_slack, day_slack) = each((390, 800, 30, 5), (1440, 900, 14, 2))
  tab = open_winner(width, height)
  for (span, slack, times) in [
    (Span.week, week_slack, [at(0, 6), at(3, 12), at(6, 18)]),
    (Span.day, day_slack, [at(0, 1), at(0, 6), at(0, 23)]),
  ] {
    tab.click(span.label)
    for time in times {
      press(tab, across(tab, span, time))
      tab.pointer_up()
      expect (clock(tab, span) - time).abs() <= slack
    }
  }
}

test "a drag past either end reaches it, and then the arrow keys move a minute" {
  set_time_limit(120s)
  (width, height) = each((390, 800), (1440, 900))
  tab = open_winner(width, height)
  press(tab, across(tab, :week, at(3, 12)))
  tab.point_at(chart, -12.0, 30.0)
  expect reading(tab)[0] == "Monday 00:00"
  tab.point_at(chart, across(tab, :week, at(7, 0)) + 12.0, 30.0)
  tab.pointer_up()
  expect reading(tab)[0] == "Sunday 24:00" and record(tab) == (2, "Best so far: $180M")
  for (key, time) in [("left", "23:59"), ("left", "23:58"), ("right", "23:59")] {
    tab.press(key)
    expect reading(tab)[0] == "Sunday {time}"
  }
}
