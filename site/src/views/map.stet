// The map is two canvases: the land, and over it everything that changes.
import browser
import /site/src/game
import /site/src/hints
import /site/src/paint/buildings { paint_hint }
import /site/src/paint/land { paint_land }
import /site/src/paint/pen { map_pen }
import /site/src/paint/scene { paint_run, paint_plan }
import /site/src/playback
import /site/src/steering
import ./labels { Labels }

pub view ValleyMap() {
  task repaint {
    restart on game.valley.number, game.draft, game.selected, playback.time, hints.lines

    await next_draw()
    pen = map_pen(document.element("canvas#works")) else return
    if game.verdict is :ready(scheme) and playback.instant is some(now) {
      paint_run(pen, game.valley, game.draft, game.works, scheme, now)
    } else {
      paint_plan(pen, game.valley.terrain, game.draft, game.works, game.selected)
      for line in hints.lines { paint_hint(pen, line) }
    }
  }

  <div class="map">
    <canvas
      id="land"
      key={game.valley.number}
      width="2016"
      height="1344"
      aria-hidden="true"
      on.mount={if map_pen(element) is some(pen) { paint_land(pen, game.valley) }}
    ></canvas>
    <canvas
      id="works"
      class.grabbable={steering.is_over_handle}
      width="2016"
      height="1344"
      role="application"
      aria-label="Map of {game.valley.name}. The arrow keys move, and Enter begins or ends a line."
      tabindex="0"
      on.pointerdown={steering.press(event)}
      on.pointermove={steering.move(event)}
      on.pointerup={steering.lift(event)}
      on.pointercancel={steering.let_go()}
      on.pointerleave={steering.leave()}
      on.blur={steering.let_go()}
      on.keydown={steering.press_key(event)}
    ></canvas>
    <Labels/>
    if game.wanted != game.valley.number { <p class="busy">"Surveying…"</p> }
  </div>
}
