// The valley that's open, and the design that's being drawn on it.
import router
import extra/undo { History }
import ./playback
import ./progress
import ./rules/design { Dam, DamHeight, Design, Part }
import ./rules/grid { Spot }
import ./rules/span { Span }
import ./rules/stroke { Stroke }
import ./rules/valley { Number, Valley }
import ./rules/weather { Night, Setting, Weather }

// The valley that's been asked for, which takes a moment to make.
pub var wanted: Number = number_in_address() else progress.last_opened()
pub var valley = Valley(@wanted)

// This is kept in the address, so that each tab has its own.
pub var span = if router.query("run") == "week" { Span.week } else { Span.day }
pub live benchmark = @valley.benchmark_for(@span)

// This is the tab's own, and isn't saved.
pub var weather = Weather.usual(@wanted)

// This is the part that a drag on open ground draws.
pub var selected = Part.dam_a
pub var drag: Stroke? = none

// The design, apart from a drag that's under way.
var settled = progress.design_for(@wanted)
pub var history = History<Design>.new()

// A run of changes to this dam's height is one step for Undo.
var tuning: Part? = none

pub live draft = @drag?.applied(@valley.terrain, @settled) else @settled
pub live works = @valley.build(@draft)
pub live verdict = @works.verdict()

pub live can_bring_back =
  progress.best_design(@valley.number, @span) is some(best) and best != @draft

fn number_in_address() -> Number? { Number.of(try router.query("valley")?.to_int()) }

pub fn go_to(number: Number) { @wanted = number }

pub fn switch_to(chosen: Span) {
  if chosen == @span { return }
  playback.stop()
  @span = chosen
  update_address()
}

pub fn set_wind(night: Night, wind: Setting) {
  playback.stop()
  @weather.set(night, wind)
}

pub fn restore_wind() {
  playback.stop()
  @weather = Weather.usual(@valley.number)
}

fn update_address() {
  match @span {
    :day => router.replace("?valley={@valley.number}")
    :week => router.replace("?valley={@valley.number}&run=week")
  }
}

task open_wanted {
  restart on @wanted

  if @wanted != @valley.number {
    // This pause lets the page say that it's busy, and lets quick presses skip valleys.
    await sleep(200ms)
    @valley = Valley(@wanted)
    restore_wind()
    @history.clear()
    playback.forget()
    settle(progress.design_for(@wanted))
    update_address()
  }

  select_needed()
}

pub fn begin_drag(begun: Stroke) {
  playback.stop()
  @drag = begun
}

pub fn move_drag(spot: Spot) {
  if edit @drag is some(drag) { drag.pointer = spot }
}

pub fn cancel_drag() { @drag = none }

pub fn end_drag() {
  part = @drag?.part else return
  drawn = copy @draft
  @drag = none
  if drawn == @settled { return }
  change_to(drawn)

  // A part that has gone wrong stays selected, so that the next drag is another try at it.
  @selected = part
  select_needed()
}

pub fn select(part: Part) { @selected = part }

fn select_needed() {
  if @verdict is :missing(part) | :holds_nothing(part) { @selected = part }
}

pub fn set_height(part: Part, height: DamHeight) {
  dam = @settled.dam(part) else return
  tuned = @settled.with_dam(part, Dam { ..dam, height })
  if @tuning == part { settle(tuned) } else { change_to(tuned) }
  @tuning = part
  select_needed()
}

// The next change of height begins a new step, so that Undo can come back to this design.
pub fn finish_tuning() { @tuning = none }

pub fn trim(part: Part, height: DamHeight) {
  finish_tuning()
  set_height(part, height)
  finish_tuning()
}

pub fn step_back() {
  var earlier = copy @settled
  if @history.undo(edit earlier) { settle(earlier) }
  select_needed()
}

pub fn step_forward() {
  var later = copy @settled
  if @history.redo(edit later) { settle(later) }
  select_needed()
}

pub fn clear() {
  change_to(Design {})
  select_needed()
}

pub fn bring_back_best() {
  if progress.best_design(@valley.number, @span) is some(best) { change_to(best) }
}

fn change_to(changed: Design) {
  if changed == @settled { return }
  @history.record(@settled)
  settle(changed)
}

// Takes up another tab's change to this valley. The history goes, or Undo would erase that change.
pub fn follow_save() {
  saved = progress.design_for(@valley.number)
  if saved == @settled { return }
  @history.clear()
  show(saved)
  select_needed()
}

// Every change that this tab makes to the design comes through here.
fn settle(changed: Design) {
  // Saving comes first, since it calls follow_save if it finds a change that this tab had missed.
  progress.save_design(@valley.number, changed)
  show(changed)
}

fn show(changed: Design) {
  playback.stop()
  @settled = changed
  @drag = none
  @tuning = none
}
