// Setting the clock by pressing the chart, or dragging along it.
import test_tabs { BrowserTab, css }
import ./player { open_week_with, reading, record }
import ./rules/designs { week_winner }
import ./rules/samples { at }
import ./rules/span { Span }

with test_tabs

const chart = css(".chart")

// How far along the chart a time is drawn, in pixels.
fn across(tab: BrowserTab, span: Span, time: Int) -> F64 {
  drawing = tab.bounding_box(css(".chart svg"))
  drawing.x - tab.bounding_box(chart).x + drawing.width * F64(time) / F64(span.end())
}

fn clock(tab: BrowserTab, span: Span) -> Int {
  tab.value("Time of {span.name}").to_int() else panic("a slider has a number")
}

fn press(tab: BrowserTab, x: F64) {
  tab.point_at(chart, x, 30.0)
  tab.pointer_down()
}

test "a press on the chart sets the clock to the time that's under it" {
  set_time_limit(120s)
  (width, height, week_slack, day_slack) = each((390, 800, 30, 5), (1440, 900, 14, 2))
  tab = open_week_with(week_winner)
  tab.resize(width, height)
  for (span, slack, times) in [
    (Span.week, week_slack, [at(0, 6), at(3, 12), at(6, 18)]),
    (Span.day, day_slack, [at(0, 1), at(0, 6), at(0, 23)]),
  ] {
    tab.click(span.label)
    for time in times {
      press(tab, across(tab, span, time))
      tab.pointer_up()
      expect (clock(tab, span) - time).abs() <= slack
    }
  }
}

test "a drag past either end reaches it, and then the arrow keys move a minute" {
  set_time_limit(120s)
  (width, height) = each((390, 800), (1440, 900))
  tab = open_week_with(week_winner)
  tab.resize(width, height)
  press(tab, across(tab, :week, at(3, 12)))
  tab.point_at(chart, -12.0, 30.0)
  expect reading(tab)[0] == "Monday 00:00"
  tab.point_at(chart, across(tab, :week, at(7, 0)) + 12.0, 30.0)
  tab.pointer_up()
  expect reading(tab)[0] == "Sunday 24:00" and record(tab) == (2, "Best so far: $180M")
  for (key, time) in [("left", "23:59"), ("left", "23:58"), ("right", "23:59")] {
    tab.press(key)
    expect reading(tab)[0] == "Sunday {time}"
  }
}

// The line that marks the clock's time has to be under the pointer.
fn expect_clock_at(tab: BrowserTab, x: F64) {
  now = tab.bounding_box(css(".now"))
  expect (now.x + now.width / 2.0).is_near(tab.bounding_box(chart).x + x, 1.0)
}

test "the clock follows a mouse or a finger to within a pixel, from one end of the chart to the other" {
  set_time_limit(240s)
  (width, height) = each((320, 568), (700, 800), (2560, 1440))
  tab = open_week_with(week_winner)
  tab.resize(width, height)
  for span in Span.all {
    tab.click(span.label)
    end = across(tab, span, span.end()).floor()

    // The first is where the slider already is, and some others are just beside the one before.
    for x in [0.0, 3.0, 40.0, 36.0, (end / 2.0).round(), end - 6.0, end - 1.0] {
      press(tab, x)
      tab.pointer_up()
      expect_clock_at(tab, x)
    }

    tab.pointer_down()
    for x in [end - 30.0, 50.0, 1.0] {
      tab.point_at(chart, x, 30.0)
      expect_clock_at(tab, x)
    }

    tab.pointer_up()
    for x in [2.0, 30.0, 34.0, end - 2.0] {
      tab.finger_down(chart, x, 30.0)
      tab.finger_up()
      expect_clock_at(tab, x)
    }

    for (from, to) in [(60.0, end - 20.0), (5.0, -12.0)] {
      tab.click("Edit design")
      tab.finger_down(chart, from, 30.0)
      tab.finger_move(chart, to, 30.0)
      tab.finger_up()
      expect_clock_at(tab, max(to, 0.0))
    }
  }
}

test "a swipe up from the chart scrolls a phone" {
  set_time_limit(120s)
  tab = open_week_with(week_winner)
  tab.resize(390, 800)
  tab.finger_down(chart, 100.0, 30.0)
  tab.finger_move(chart, 100.0, -120.0)
  tab.finger_up()
  expect tab.bounding_box(css("html")).y < -100.0
}
