// The scheme from the side, with a ledger of its water.
import browser
import /site/src/game
import /site/src/paint/cutaway { paint_cutaway }
import /site/src/paint/instant { Instant }
import /site/src/paint/pen { fresh_pen }
import /site/src/playback
import /site/src/rules/day { Plant }
import /site/src/rules/reservoir { Reservoir }

// This shows the idea until the player has a scheme of their own.
const example = Plant { upper: example_lake(900), lower: example_lake(0), efficiency: 900 }

fn example_lake(floor: Int) -> Reservoir {
  Reservoir { floor, volumes: List.filled_by(400, n => n * n) }
}

pub view SideView() {
  task repaint {
    restart on game.valley.number, game.draft, playback.time

    await next_draw()
    pen = fresh_pen(document.element("canvas#side"), cutaway.width) else return
    plant = if game.verdict is :ready(scheme) { scheme.plant } else { example }
    paint_cutaway(pen, plant, playback.instant else Instant.planned(plant))
  }

  <figure>
    <canvas
      id="side"
      width="1020"
      height="450"
      role="img"
      aria-label="Two lakes and a tunnel, from the side"
    ></canvas>
    <figcaption>
      if playback.outcome is some(run) and playback.time is some(time) {
        water = run.water(time)
        <Amount label="Upper" units={water.upper}/>
        <Amount label="+ Lower" units={water.lower}/>
        <Amount label="= In reach" units={water.upper + water.lower}/>
      } else if playback.outcome is none {
        "The idea: a high lake, a low lake, and a pipe."
      } else {
        "Your lakes from the side, with heights to scale."
      }
    </figcaption>
  </figure>
}

view Amount(label: Str, units: Int) {
  <span class="amount">{label} <b>"{units.with_commas()} m³"</b></span>
}
