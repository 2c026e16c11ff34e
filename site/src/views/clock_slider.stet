// This lies unseen over a chart, so that dragging on the chart moves the clock.
import /site/src/game
import /site/src/playback
import /site/src/words

pub view ClockSlider() {
  <input
    type="range"
    aria-label="Time of {game.span.name}"
    aria-valuetext={words.time_in(game.span, playback.time else 0)}
    min="0"
    max={game.span.end()}
    disabled={playback.outcome is none}
    value={playback.time else 0}
    on.input={playback.seek(value)}
    on.pointerdown={show_start(event)}
  />
}

// The slider rests at 0 until there's a time to show, so a press on the very start sends no input.
fn show_start(event: PointerEvent) {
  if event.button == 0 and playback.time is none { playback.seek(0) }
}
