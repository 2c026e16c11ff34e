// The map, and the drags that draw on it.
import browser
import /site/src/game
import /site/src/hints
import /site/src/paint/buildings { paint_hint }
import /site/src/paint/land { paint_land }
import /site/src/paint/pen { map_pen }
import /site/src/paint/scene { paint_day, paint_plan }
import /site/src/playback
import /site/src/rules/grid { Spot, columns, rows }
import /site/src/rules/stroke { grab }
import ./labels { Labels }

var cursor: Spot? = none

// The pointer that's dragging, so that another finger can't move or end its drag.
var dragger: Int? = none

live is_over_handle = @cursor is some(spot) and grab(game.draft, spot) is not none

fn spot_under(event: PointerEvent) -> Spot {
  Spot.nearest(event.x / event.width * F64(columns) - 0.5, event.y / event.height * F64(rows) - 0.5)
}

fn press(event: PointerEvent) {
  // A second finger means a pinch, which is the browser's to handle.
  if event.button != 0 or @dragger is not none { return let_go() }
  @dragger = event.id
  @cursor = spot_under(event)
  game.begin_drag(spot_under(event))
}

fn move(event: PointerEvent) {
  @cursor = spot_under(event)
  if @dragger == event.id { game.move_drag(spot_under(event)) }
}

fn lift(event: PointerEvent) {
  if @dragger != event.id { return }
  @dragger = none
  game.end_drag()
}

fn let_go() {
  @dragger = none
  game.cancel_drag()
}

pub view ValleyMap() {
  task repaint {
    restart on game.valley.number, game.draft, game.selected, playback.minute, hints.lines

    await next_draw()
    pen = map_pen(document.element("canvas#works")) else return
    if game.verdict is :ready(scheme) and playback.instant is some(now) {
      paint_day(pen, game.valley, game.draft, game.works, scheme, now)
    } else {
      paint_plan(pen, game.valley.terrain, game.draft, game.works, game.selected)
      for line in hints.lines { paint_hint(pen, line) }
    }
  }

  <div class="map">
    <canvas
      id="land"
      key={game.valley.number}
      width="2016"
      height="1344"
      aria-hidden="true"
      on.mount={if map_pen(element) is some(pen) { paint_land(pen, game.valley) }}
    ></canvas>
    <canvas
      id="works"
      class.grabbable={@is_over_handle}
      width="2016"
      height="1344"
      role="application"
      aria-label="Map of {game.valley.name}"
      tabindex="0"
      on.pointerdown={press(event)}
      on.pointermove={move(event)}
      on.pointerup={lift(event)}
      on.pointercancel={let_go()}
      on.pointerleave={@cursor = none}
      on.blur={let_go()}
      on.keydown.escape={let_go()}
    ></canvas>
    <Labels cursor={@cursor}/>
    if game.wanted != game.valley.number { <p class="busy">"Surveying…"</p> }
  </div>
}
