// The line above the map that says what to do next.
import icons { Icon }
import /site/src/game
import /site/src/words

pub view Coach() {
  live advice = words.advice(game.valley, game.works, game.verdict)

  <div class="coach tone-{@advice.tone.name}">
    <span class="sign">
      match @advice.tone {
        :plain => <Icon name={icons.pencil_line}/>
        :good => <Icon name={icons.lightbulb}/>
        :bad => <Icon name={icons.triangle_alert}/>
      }
    </span>
    <p role="status"><strong>{@advice.title}</strong><span>{@advice.detail}</span></p>
  </div>
}
