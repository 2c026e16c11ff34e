// The line above the map that says what to do next.
import icons { Icon }
import /site/src/commentary { comment }
import /site/src/game
import /site/src/playback
import /site/src/words

live advice = match (game.verdict, playback.outcome, playback.time) {
  (:ready(scheme), some(run), some(time)) =>
    comment(game.valley, game.span, game.works, scheme, run, time)
  (:holds_nothing(part), _, _) if game.drag?.part == part =>
    words.tip("Keep going", "Cross the stream, and climb the hillside beyond it.")
  (:tunnel_misses(_), _, _) if game.drag?.part == :tunnel =>
    words.tip("Keep going", "The tunnel needs one end in each lake.")
  else => words.advice(game.valley, game.span, game.works, game.verdict)
}

pub view Coach() {
  <div class="coach tone-{@advice.tone.name}" class.week={game.span == :week}>
    <span class="sign">
      match @advice.tone {
        :plain => <Icon name={icons.pencil_line}/>
        :good => <Icon name={icons.lightbulb}/>
        :bad => <Icon name={icons.triangle_alert}/>
      }
    </span>
    <p role="status"><strong>{@advice.title}</strong><span>{@advice.detail}</span></p>
    if playback.time is not none {
      <button class="small" on.click={playback.stop()}>"Edit design"</button>
    }
  </div>
}
