// The valley that's open, and the design that's being drawn on it.
import extra/undo { History }
import ./playback
import ./rules/design { Dam, DamHeight, Design, Part }
import ./rules/grid { Spot }
import ./rules/stroke { Stroke }
import ./rules/valley { Valley }

pub var valley = Valley(1)

// This is the part that a drag on open ground draws.
pub var selected = Part.dam_a
pub var drag: Stroke? = none

// The design, apart from a drag that's under way.
var settled = Design {}
pub var history = History<Design>.new()

// A run of changes to this dam's height is one step for Undo.
var tuning: Part? = none

pub live draft = @drag?.applied(@valley.terrain, @settled) else @settled
pub live works = @valley.build(@draft)
pub live verdict = @works.verdict()

pub fn begin_drag(spot: Spot) {
  playback.stop()
  @drag = Stroke(@settled, @selected, spot)
}

pub fn move_drag(spot: Spot) {
  if edit @drag is some(drag) { drag.pointer = spot }
}

pub fn cancel_drag() { @drag = none }

pub fn end_drag() {
  part = @drag?.part else return
  drawn = copy @draft
  @drag = none
  if drawn == @settled { return }
  change_to(drawn)

  // A part that has gone wrong stays selected, so that the next drag is another try at it.
  @selected = part
  select_missing()
}

pub fn select(part: Part) { @selected = part }

fn select_missing() {
  if @verdict is :missing(part) { @selected = part }
}

pub fn set_height(part: Part, height: DamHeight) {
  dam = @settled.dam(part) else return
  tuned = @settled.with_dam(part, Dam { ..dam, height })
  if @tuning == part { settle(tuned) } else { change_to(tuned) }
  @tuning = part
  select_missing()
}

pub fn step_back() {
  var earlier = copy @settled
  if @history.undo(edit earlier) { settle(earlier) }
  select_missing()
}

pub fn step_forward() {
  var later = copy @settled
  if @history.redo(edit later) { settle(later) }
  select_missing()
}

pub fn clear() {
  change_to(Design {})
  select_missing()
}

fn change_to(changed: Design) {
  if changed == @settled { return }
  @history.record(@settled)
  settle(changed)
}

// Every change to the design comes through here.
fn settle(changed: Design) {
  playback.stop()
  @settled = changed
  @drag = none
  @tuning = none
}
