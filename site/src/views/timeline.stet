// The day or the week from end to end, with its controls.
import icons { Icon }
import /site/src/game
import /site/src/playback
import /site/src/rules/day { dawn, demand, megawatt_hours_until, midnight }
import /site/src/rules/run { Run }
import /site/src/words

// The chart's units are minutes across, and percent of the town's peak upward.
const chart_height = 100

// How much of the run has been revealed.
live known_until = playback.minute else (if playback.has_forecast { playback.end } else { 0 })

pub view Timeline() {
  <section class="timeline">
    <div class="controls">
      <button class="primary" disabled={playback.outcome is none} on.click={playback.toggle()}>
        if playback.is_playing {
          <Icon name={icons.pause}/>"Pause"
        } else {
          <Icon name={icons.play}/>
          if (playback.minute else playback.end) < playback.end {
            "Resume"
          } else {
            "Run the {game.span.name}"
          }
        }
      </button>
      <Reading/>
    </div>
    <div class="chart">
      <Chart/>
      <div class="legend"><span>"— Stored"</span><span>"▮ Demand"</span></div>
      <input
        type="range"
        aria-label="Time of {game.span.name}"
        aria-valuetext={words.time_in(game.span, playback.minute else 0)}
        min="0"
        max={playback.end}
        disabled={playback.outcome is none}
        value={playback.minute else 0}
        on.input={playback.seek(value)}
      />
      <div class="hours">
        <span>"Pumping"</span><span>"06:00"</span><span>"12:00"</span><span>"18:00"</span>
      </div>
    </div>
  </section>
}

view Reading() {
  peak = game.valley.benchmark.peak
  needed = megawatt_hours_until(peak, playback.end).with_commas()

  <p class="reading">
    if playback.outcome is some(run) and (playback.has_forecast or playback.minute is not none) {
      <strong>
        if playback.minute is some(minute) {
          {words.time_in(game.span, minute)}
        } else if run.first_blackout() is some(blackout) {
          "Forecast: out {words.when(game.span, blackout)}"
        } else {
          "Forecast: lit all {game.span.name}"
        }
      </strong>
      <span>"{run.megawatt_hours(peak, @known_until).with_commas()} of {needed} MWh"</span>
    } else {
      <span>"{needed} MWh needed"</span>
    }
  </p>
}

view Chart() {
  <svg viewBox="0 0 {playback.end} {chart_height}" preserveAspectRatio="none" aria-hidden="true">
    <rect class="night" width={dawn - 4} height={chart_height}/>
    <g class="wanted"><Bars from={0} until={playback.end}/></g>
    if playback.outcome is some(run) {
      for index, day in run.days key index {
        (start, lights_out) = (index * midnight, index * midnight + day.lights_out)
        <g class="lit"><Bars from={start} until={min(@known_until, lights_out)}/></g>
        <g class="unlit"><Bars from={lights_out} until={min(@known_until, start + midnight)}/></g>
      }
      <polyline class="stored" points={stored_points(run, @known_until)}/>
    }
    if playback.minute is some(minute) {
      <line class="now" x1={minute} x2={minute} y2={chart_height}/>
    }
  </svg>
}

// The town's demand in each hour between two times.
view Bars(from: Int, until: Int) {
  for hour in from / 60..until.ceil_div(60) {
    (start, end) = (max(hour * 60, from), min(hour * 60 + 56, until))
    if start >= end or start % midnight < dawn { continue }
    height = demand(chart_height, start % midnight)
    <rect x={start} y={chart_height - height} width={end - start} height={height}/>
  }
}

// The water in the upper lake, scaled so that it peaks at the top of the chart.
fn stored_points(run: Run, until: Int) -> Text {
  most = F64(max(run.days.map(day => day.water[dawn].upper).max() else 0, 1))
  var points = ""
  for minute in 0..=until by 5 {
    points.add("{minute},{(98.0 - 96.0 * F64(run.water(minute).upper) / most).to_fixed(1)} ")
  }

  points
}
