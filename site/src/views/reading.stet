// The clock or the forecast, and how much of the town's needs has been met.
import /site/src/game
import /site/src/playback
import /site/src/rules/day { megawatt_hours_until }
import /site/src/words

pub view Reading() {
  peak = game.valley.benchmark.peak
  needed = megawatt_hours_until(peak, game.span.end()).with_commas()

  <p class="reading {game.span.name}">
    if playback.outcome is some(run) and (playback.has_forecast or playback.time is not none) {
      <strong>
        if playback.time is some(time) {
          {words.time_in(game.span, time)}
        } else if run.first_blackout() is some(blackout) {
          "Forecast: out {words.when(game.span, blackout)}"
        } else {
          "Forecast: lit all {game.span.name}"
        }
      </strong>
      <span>"{run.megawatt_hours(peak, playback.known_until).with_commas()} of {needed} MWh"</span>
    } else {
      <span>"{needed} MWh needed"</span>
    }
  </p>
}
