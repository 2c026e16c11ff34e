// Turns the map's pointer and key events into drags.
import ./game
import ./rules/grid { Spot, columns, rows }
import ./rules/stroke { grab }

const center = Spot { x: columns / 2, y: rows / 2 }

pub var cursor: Spot? = none
pub var is_by_keys = false

// The pointer that's dragging, so that another finger can't move or end its drag.
var dragger: Int? = none

pub live is_over_handle = @cursor is some(spot) and grab(game.draft, spot) is not none

fn spot_under(event: PointerEvent) -> Spot {
  Spot.nearest(event.x / event.width * F64(columns) - 0.5, event.y / event.height * F64(rows) - 0.5)
}

pub fn press(event: PointerEvent) {
  // A second finger means a pinch, which is the browser's to handle.
  if event.button != 0 or @dragger is not none { return let_go() }
  @dragger = event.id
  @cursor = spot_under(event)
  game.begin_drag(spot_under(event))
}

pub fn move(event: PointerEvent) {
  // A nudge of the mouse mustn't disturb a line that's being drawn by keys.
  if game.drag is not none and @dragger != event.id { return }
  @is_by_keys = false
  @cursor = spot_under(event)
  game.move_drag(spot_under(event))
}

pub fn lift(event: PointerEvent) {
  if @dragger != event.id { return }
  @dragger = none
  game.end_drag()
}

pub fn let_go() {
  @dragger = none
  game.cancel_drag()
}

pub fn leave() {
  if not @is_by_keys { @cursor = none }
}

pub fn press_key(event: KeyEvent) {
  if event.ctrl or event.alt or event.meta { return }
  stride = if event.shift { 8 } else { 1 }
  match event.key {
    "ArrowLeft" => nudge(-stride, 0)
    "ArrowRight" => nudge(stride, 0)
    "ArrowUp" => nudge(0, -stride)
    "ArrowDown" => nudge(0, stride)
    "Enter" | " " => if not event.repeat { begin_or_end() }
    "Escape" => let_go()
    else => return
  }

  event.prevent_default()
}

fn nudge(dx: Int, dy: Int) {
  spot = (@cursor else center).moved(dx, dy)
  @cursor = spot
  @is_by_keys = true
  game.move_drag(spot)
}

fn begin_or_end() {
  nudge(0, 0)
  if game.drag is none { game.begin_drag(@cursor else center) } else { game.end_drag() }
}
