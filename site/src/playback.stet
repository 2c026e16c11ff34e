// The day or the week that's being watched.
import ./game
import ./paint/instant { Instant }
import ./progress
import ./rules/attempt { Win }
import ./rules/design { Part }
import ./rules/run { Run, run_days }
import ./rules/span { Span }
import ./rules/surface { Height }

// A day plays in 16 seconds, and a week in 30.
table minutes_per_second(span: Span) -> F64 {
  :day  => 90.0
  :week => 336.0
}

// The time that's showing. It's none while the player is designing.
pub var time: Int? = none
pub var is_playing = false

// Once a day or a week has been seen to its end, its timeline forecasts the effect of each change.
var seen = Set<Span>()
pub live has_forecast = @seen.has(game.span)

// How much of the run has been revealed.
pub live known_until = @time else (if @has_forecast { game.span.end() } else { 0 })

pub live outcome: Run? = if game.verdict is :ready(scheme) {
  run_days(scheme.plant, game.valley.benchmark.peak, game.weather.winds(game.span))
} else {
  none
}

pub live instant: Instant? = match (game.verdict, @outcome, @time) {
  (:ready(scheme), some(run), some(time)) => Instant(scheme.plant, run, time)
  else => none
}

// How high a dam's lake stands at the time that's showing.
pub fn level_behind(part: Part) -> Height? {
  :ready(scheme) = game.verdict else return none
  if part == scheme.upper.part { @instant?.upper_level } else { @instant?.lower_level }
}

pub fn toggle() {
  if @time is none or @time == game.span.end() { seek(0) }
  @is_playing = @time is not none and not @is_playing
}

pub fn seek(to: Int) {
  if @outcome is none or game.drag is not none { return }
  game.finish_tuning()
  @is_playing = false
  show(to)
}

pub fn stop() {
  @time = none
  @is_playing = false
}

pub fn forget() { @seen.clear() }

fn show(now: Int) {
  @time = now
  if now < game.span.end() { return }
  @is_playing = false
  @seen.add(game.span)
  if Win.of(game.valley, game.span, game.weather, game.draft) is some(win) {
    progress.save_win(win)
  }
}

task play {
  run while @is_playing

  var clock = F64(@time else 0)
  var last_frame = await Window.next_frame()
  loop {
    now = await Window.next_frame()

    // A hidden tab gets no frames, so a long gap counts as a short one.
    clock += min(now - last_frame, 500.0) / 1000.0 * minutes_per_second(game.span)
    last_frame = now
    show(clock.to_int_clamped(0, game.span.end()))
  }
}
