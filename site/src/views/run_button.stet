import icons { Icon }
import /site/src/game
import /site/src/playback

pub view RunButton() {
  <button class="primary" disabled={playback.outcome is none} on.click={playback.toggle()}>
    if playback.is_playing {
      <Icon name={icons.pause}/>"Pause"
    } else {
      <Icon name={icons.play}/>
      if playback.time is some(time) and time < game.span.end() {
        "Resume"
      } else {
        "Run the {game.span.name}"
      }
    }
  </button>
}
