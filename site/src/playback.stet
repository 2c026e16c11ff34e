// The day that's being watched.
import ./game
import ./paint/instant { Instant }
import ./progress
import ./rules/attempt { Win }
import ./rules/day { midnight }
import ./rules/design { Part }
import ./rules/run { Run, run_days }
import ./rules/span { Span }
import ./rules/surface { Height }

const minutes_per_second = 90.0

// The time that's showing. It's none while the player is designing.
pub var minute: Int? = none
pub var is_playing = false

// Once one day has been seen to its end, the timeline forecasts the effect of each change.
pub var has_forecast = false

pub live outcome: Run? = if game.verdict is :ready(scheme) {
  run_days(scheme.plant, game.valley.benchmark.peak, Span.day.winds(game.valley.number))
} else {
  none
}

pub live instant: Instant? = match (game.verdict, @outcome, @minute) {
  (:ready(scheme), some(run), some(time)) => Instant(scheme.plant, run, time)
  else => none
}

// How high a dam's lake stands at the time that's showing.
pub fn level_behind(part: Part) -> Height? {
  :ready(scheme) = game.verdict else return none
  if part == scheme.upper.part { @instant?.upper_level } else { @instant?.lower_level }
}

pub fn toggle() {
  if @minute is none or @minute == midnight { seek(0) }
  @is_playing = @minute is not none and not @is_playing
}

pub fn seek(time: Int) {
  if @outcome is none or game.drag is not none { return }
  game.finish_tuning()
  @is_playing = false
  show(time)
}

pub fn stop() {
  @minute = none
  @is_playing = false
}

pub fn forget() { @has_forecast = false }

fn show(time: Int) {
  @minute = time
  if time < midnight { return }
  @is_playing = false
  @has_forecast = true
  if Win.of(game.valley, game.draft) is some(win) { progress.save_win(win) }
}

task play {
  run while @is_playing

  var clock = F64(@minute else 0)
  var last_frame = await Window.next_frame()
  loop {
    now = await Window.next_frame()

    // A hidden tab gets no frames, so a long gap counts as a short one.
    clock += min(now - last_frame, 500.0) / 1000.0 * minutes_per_second
    last_frame = now
    show(clock.to_int_clamped(0, midnight))
  }
}
