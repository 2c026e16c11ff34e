import icons { Icon }
import /site/src/game
import /site/src/hints
import /site/src/rules/design { Design }
import /site/src/rules/settlement { valley_name }
import /site/src/rules/span { Span }
import /site/src/rules/valley { last_valley }
import ./help { Help }

pub view ValleyPicker() {
  <nav aria-label="Valleys">
    <button
      class="ghost icon"
      aria-label="Previous valley"
      disabled={game.wanted == 1}
      on.click={game.go_to(game.wanted - 1)}
    >
      <Icon name={icons.chevron_left}/>
    </button>
    <span><small>"Valley {game.wanted} "</small>{valley_name(game.wanted)}</span>
    <button
      class="ghost icon"
      aria-label="Next valley"
      disabled={game.wanted == last_valley}
      on.click={game.go_to(game.wanted + 1)}
    >
      <Icon name={icons.chevron_right}/>
    </button>
  </nav>
}

pub view SpanSwitch() {
  <div class="segmented" role="group" aria-label="How long to light the town for">
    for span in Span.all {
      <button aria-pressed={span == game.span} on.click={game.switch_to(span)}>{span.label}</button>
    }
  </div>
}

pub view Toolbar() {
  var shows_help = false

  <div class="tools">
    <button class="ghost" disabled={not game.history.can_undo()} on.click={game.step_back()}>
      <Icon name={icons.undo_2}/>"Undo"
    </button>
    <button class="ghost" disabled={not game.history.can_redo()} on.click={game.step_forward()}>
      <Icon name={icons.redo_2}/>"Redo"
    </button>
    <button class="ghost" disabled={game.draft == Design {}} on.click={game.clear()}>
      <Icon name={icons.eraser}/>"Clear"
    </button>
    <button
      class="ghost"
      disabled={game.benchmark is none}
      aria-pressed={hints.are_on}
      on.click={hints.toggle()}
    >
      <Icon name={icons.binoculars}/>"Hints"
    </button>
    <button class="ghost" on.click={@shows_help = true}>
      <Icon name={icons.book_open}/>"Help"
    </button>
  </div>
  if @shows_help { <Help on.close={@shows_help = false}/> }
}
