// Turns the map's pointer and key events into drags.
import ./game
import ./rules/grid { Spot, columns, rows }
import ./rules/stroke { Stroke, grab }

const center = Spot { x: columns / 2, y: rows / 2 }

// A press within this many meters of an end picks that end up.
const mouse_reach = 100
const finger_reach = 225

pub var cursor: Spot? = none
pub var is_by_keys = false

// The pointer that's dragging, so that another finger can't move or end its drag.
var dragger: Int? = none

pub live is_over_handle = @cursor is some(spot) and end_near(spot, mouse_reach) is not none

// A press in the water starts the tunnel when that's due, even if it's beside the end of a dam.
fn end_near(spot: Spot, reach: Int) -> Stroke? {
  is_tunnel_due = game.selected == :tunnel and game.draft.tunnel is none
  if is_tunnel_due and game.works.lakes.any(lake => lake.covers(spot.cell())) { return none }
  grab(game.draft, spot, reach)
}

fn begin(spot: Spot, reach: Int) {
  game.cancel_drag()
  game.begin_drag(end_near(spot, reach) else Stroke(game.selected, spot))
}

fn spot_under(event: PointerEvent) -> Spot {
  Spot.nearest(event.x / event.width * F64(columns) - 0.5, event.y / event.height * F64(rows) - 0.5)
}

pub fn press(event: PointerEvent) {
  // A second finger means a pinch, which is the browser's to handle.
  if event.button != 0 or @dragger is not none { return let_go() }
  @dragger = event.id
  @cursor = spot_under(event)
  begin(spot_under(event), if event.touch { finger_reach } else { mouse_reach })
}

pub fn move(event: PointerEvent) {
  // A nudge of the mouse mustn't disturb a line that's being drawn by keys.
  if game.drag is not none and @dragger != event.id { return }
  @is_by_keys = false
  @cursor = spot_under(event)
  game.move_drag(spot_under(event))
}

pub fn lift(event: PointerEvent) {
  if @dragger != event.id { return }
  @dragger = none
  game.end_drag()
}

pub fn let_go() {
  @dragger = none
  game.cancel_drag()
}

pub fn leave() {
  if not @is_by_keys { @cursor = none }
}

pub fn press_key(event: KeyEvent) {
  if event.ctrl or event.alt or event.meta { return }
  stride = if event.shift { 8 } else { 1 }
  match event.key {
    "ArrowLeft" => nudge(-stride, 0)
    "ArrowRight" => nudge(stride, 0)
    "ArrowUp" => nudge(0, -stride)
    "ArrowDown" => nudge(0, stride)
    "Enter" | " " => if not event.repeat { begin_or_end() }
    "Escape" => let_go()
    else => return
  }

  event.prevent_default()
}

fn nudge(dx: Int, dy: Int) {
  spot = (@cursor else center).moved(dx, dy)
  @cursor = spot
  @is_by_keys = true
  game.move_drag(spot)
}

fn begin_or_end() {
  nudge(0, 0)
  if game.drag is none { begin(@cursor else center, mouse_reach) } else { game.end_drag() }
}
