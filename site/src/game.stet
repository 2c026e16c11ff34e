// The valley that's open, and the design that's being drawn on it.
import ./rules/design { Design, Part }
import ./rules/grid { Spot }
import ./rules/stroke { Stroke }
import ./rules/valley { Valley }

pub var valley = Valley(1)

// This is the part that a drag on open ground draws.
pub var selected = Part.dam_a
pub var drag: Stroke? = none

// The design, apart from a drag that's under way.
var settled = Design {}

pub live draft = @drag?.applied(@valley.terrain, @settled) else @settled
pub live works = @valley.build(@draft)
pub live verdict = @works.verdict()

pub fn begin_drag(spot: Spot) { @drag = Stroke(@settled, @selected, spot) }

pub fn move_drag(spot: Spot) {
  if edit @drag is some(drag) { drag.pointer = spot }
}

pub fn cancel_drag() { @drag = none }

pub fn end_drag() {
  part = @drag?.part else return
  drawn = copy @draft
  @drag = none
  if drawn == @settled { return }
  @settled = drawn

  // A part that has gone wrong stays selected, so that the next drag is another try at it.
  @selected = if @verdict is :missing(next) { next } else { part }
}
