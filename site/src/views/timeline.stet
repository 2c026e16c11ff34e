// The day or the week from end to end, with its controls.
import icons { Icon }
import /site/src/game
import /site/src/playback
import /site/src/rules/day { dawn, demand, megawatt_hours_until, midnight }
import /site/src/rules/run { Run }
import /site/src/rules/weather { strongest_wind }
import /site/src/words
import ./winds { Winds }

// The chart's units are minutes across, and percent of the town's peak upward. A week shows its
// wind on that scale too.
const peak_height = 100
live chart_height = if game.span == :day { peak_height } else { peak_height * strongest_wind }

// How much of the run has been revealed.
live known_until = playback.time else (if playback.has_forecast { game.span.end() } else { 0 })

pub view Timeline() {
  <section class="timeline" class.week={game.span == :week}>
    <div class="controls">
      <button class="primary" disabled={playback.outcome is none} on.click={playback.toggle()}>
        if playback.is_playing {
          <Icon name={icons.pause}/>"Pause"
        } else {
          <Icon name={icons.play}/>
          if (playback.time else game.span.end()) < game.span.end() {
            "Resume"
          } else {
            "Run the {game.span.name}"
          }
        }
      </button>
      <Reading/>
    </div>
    <div class="chart">
      <Chart/>
      <div class="legend">
        <span>"— Stored"</span>
        <span>"▮ Demand"</span>
        if game.span == :week {
          <span class="wind">"▮ Wind, × peak"</span>
          <span class="blackout">"▮ Blackout"</span>
        }
      </div>
      <input
        type="range"
        aria-label="Time of {game.span.name}"
        aria-valuetext={words.time_in(game.span, playback.time else 0)}
        min="0"
        max={game.span.end()}
        disabled={playback.outcome is none}
        value={playback.time else 0}
        on.input={playback.seek(value)}
        on.pointerdown={show_start(event)}
      />
      if game.span == :day {
        <div class="hours">
          <span>"Pumping"</span><span>"06:00"</span><span>"12:00"</span><span>"18:00"</span>
        </div>
      }
    </div>
    if game.span == :week { <Winds/> }
  </section>
}

// The slider rests at 0 until there's a time to show, so a press on the very start sends no input.
fn show_start(event: PointerEvent) {
  if event.button == 0 and playback.time is none { playback.seek(0) }
}

view Reading() {
  peak = game.valley.benchmark.peak
  needed = megawatt_hours_until(peak, game.span.end()).with_commas()

  <p class="reading">
    if playback.outcome is some(run) and (playback.has_forecast or playback.time is not none) {
      <strong>
        if playback.time is some(time) {
          {words.time_in(game.span, time)}
        } else if run.first_blackout() is some(blackout) {
          "Forecast: out {words.when(game.span, blackout)}"
        } else {
          "Forecast: lit all {game.span.name}"
        }
      </strong>
      <span>"{run.megawatt_hours(peak, @known_until).with_commas()} of {needed} MWh"</span>
    } else {
      <span>"{needed} MWh needed"</span>
    }
  </p>
}

view Chart() {
  <svg
    viewBox="0 0 {game.span.end()} {@chart_height}"
    preserveAspectRatio="none"
    aria-hidden="true"
  >
    for index, wind in game.weather.winds(game.span) key index {
      (x, height) = (index * midnight, wind * peak_height)
      <rect class="night" x={x} width={dawn - 4} height={@chart_height}/>
      if game.span == :week {
        <rect class="wind" x={x} y={@chart_height - height} width={dawn - 4} height={height}/>
      }
    }
    <g class="wanted"><Bars from={0} until={game.span.end()}/></g>
    if playback.outcome is some(run) {
      for index, day in run.days key index {
        (start, lights_out) = (index * midnight, index * midnight + day.lights_out)
        <g class="lit"><Bars from={start} until={min(@known_until, lights_out)}/></g>
        dark_until = min(@known_until, start + midnight)
        if game.span == :week and lights_out < dark_until {
          <rect
            class="blackout"
            x={lights_out}
            width={dark_until - lights_out}
            height={@chart_height}
          />
        }
        <g class="unlit"><Bars from={lights_out} until={dark_until}/></g>
      }
      <polyline class="stored" points={stored_points(run, @known_until, @chart_height)}/>
    }
    if playback.time is some(time) {
      <line class="now" x1={time} x2={time} y2={@chart_height}/>
    }
  </svg>
}

// The town's demand in each hour between two times.
view Bars(from: Int, until: Int) {
  // A week's hours are too narrow to have gaps between them.
  width = if game.span == :day { 56 } else { 60 }

  for hour in from / 60..until.ceil_div(60) {
    (start, end) = (max(hour * 60, from), min(hour * 60 + width, until))
    if start >= end or start % midnight < dawn { continue }
    height = demand(peak_height, start % midnight)
    <rect x={start} y={@chart_height - height} width={end - start} height={height}/>
  }
}

// The water in the upper lake, scaled so that it peaks at the top of the chart.
fn stored_points(run: Run, until: Int, height: Int) -> Text {
  most = F64(max(run.days.map(day => day.water[dawn].upper).max() else 0, 1))
  var points = ""
  for time in 0..=until by if run.days.size == 1 { 5 } else { 15 } {
    percent = 98.0 - 96.0 * F64(run.water(time).upper) / most
    points.add("{time},{(percent * (F64(height) / 100.0)).to_fixed(1)} ")
  }

  points
}
