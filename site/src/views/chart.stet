// The day's chart and the week's. Their units are minutes across, and percent of the town's peak
// upward.
import /site/src/game
import /site/src/playback
import /site/src/rules/day { dawn, demand, midnight }
import /site/src/rules/run { Run }
import /site/src/rules/span { Span }
import /site/src/rules/weather { strongest_wind }
import ./clock_slider { ClockSlider }

const peak_height = 100

// These minutes are left blank at the end of a night, and of each of the day's hours, so that the
// next bar stands apart.
const gap = 4
const night_width = dawn - gap

// The line of stored water keeps this percentage of the height, which is about half its thickness,
// from the top and from the bottom. So all of it is inside the chart.
const line_margin = 2.0

// The line has a point every `line_step` minutes. That's a few pixels at most, and divides six
// hours, so there's one at each dawn's peak and at the end.
data Scale { height: Int, hour_width: Int, line_step: Int }

const day_scale = Scale { height: peak_height, hour_width: 60 - gap, line_step: 5 }

// A week is tall enough for its wind, and its hours are too narrow to have gaps between them.
const week_scale = Scale { height: peak_height * strongest_wind, hour_width: 60, line_step: 15 }

pub view DayChart() {
  <div class="chart day">
    <svg
      viewBox="0 0 {Span.day.end()} {day_scale.height}"
      preserveAspectRatio="none"
      aria-hidden="true"
    >
      <rect class="night" width={night_width} height={day_scale.height}/>
      <g class="wanted"><Bars scale={day_scale} from={0} until={Span.day.end()}/></g>
      <RunSoFar scale={day_scale}/>
    </svg>
    <div class="legend"><span>"— Stored"</span><span>"▮ Demand"</span></div>
    <ClockSlider/>
    <div class="hours">
      <span>"Pumping"</span><span>"06:00"</span><span>"12:00"</span><span>"18:00"</span>
    </div>
  </div>
}

pub view WeekChart() {
  height = week_scale.height

  <div class="chart week">
    <svg viewBox="0 0 {Span.week.end()} {height}" preserveAspectRatio="none" aria-hidden="true">
      for index, wind in game.weather.nights key index {
        (x, wind_height) = (index * midnight, wind * peak_height)
        <rect class="night" x={x} width={night_width} height={height}/>
        <rect class="wind" x={x} y={height - wind_height} width={night_width} height={wind_height}/>
      }
      <g class="wanted"><Bars scale={week_scale} from={0} until={Span.week.end()}/></g>
      <Blackouts height={height}/>
      <RunSoFar scale={week_scale}/>
    </svg>
    <div class="legend">
      <span>"— Stored"</span>
      <span>"▮ Demand"</span>
      <span class="wind">"▮ Wind, × peak"</span>
      <span class="blackout">"▮ Blackout"</span>
    </div>
    <ClockSlider/>
  </div>
}

// The demand that was met and that wasn't, the stored water, and the clock's line.
view RunSoFar(scale: Scale) {
  if playback.outcome is some(run) {
    for index in 0..run.days.size {
      (lights_out, dark_until) = dark_spell(run, index, playback.known_until)
      <g class="lit">
        <Bars scale={scale} from={index * midnight} until={min(playback.known_until, lights_out)}/>
      </g>
      <g class="unlit"><Bars scale={scale} from={lights_out} until={dark_until}/></g>
    }
    <polyline class="stored" points={stored_points(run, playback.known_until, scale)}/>
  }
  if playback.time is some(time) {
    <line class="now" x1={time} x2={time} y2={scale.height}/>
  }
}

view Blackouts(height: Int) {
  run = playback.outcome else return

  for index in 0..run.days.size {
    (lights_out, dark_until) = dark_spell(run, index, playback.known_until)
    if lights_out >= dark_until { continue }
    <rect class="blackout" x={lights_out} width={dark_until - lights_out} height={height}/>
  }
}

// The town's demand in each hour between two times.
view Bars(scale: Scale, from: Int, until: Int) {
  for hour in from / 60..until.ceil_div(60) {
    (start, end) = (max(hour * 60, from), min(hour * 60 + scale.hour_width, until))
    if start >= end or start % midnight < dawn { continue }
    height = demand(peak_height, start % midnight)
    <rect x={start} y={scale.height - height} width={end - start} height={height}/>
  }
}

// When one day's lights go out, and how far the dark after that is known, which may be not at all.
fn dark_spell(run: Run, index: Int, known_until: Int) -> (Int, Int) {
  start = index * midnight
  (start + run.days[index].lights_out, min(known_until, start + midnight))
}

// The water in the upper lake, scaled so that it peaks at the top of the chart.
fn stored_points(run: Run, until: Int, scale: Scale) -> Text {
  most = F64(max(run.days.map(day => day.water[dawn].upper).max() else 0, 1))
  (bottom, rise) = (100.0 - line_margin, 100.0 - 2.0 * line_margin)
  var points = ""
  for time in 0..=until by scale.line_step {
    percent = bottom - rise * F64(run.water(time).upper) / most
    points.add("{time},{(percent * (F64(scale.height) / 100.0)).to_fixed(1)} ")
  }

  points
}
