import icons { Icon }
import /site/src/game
import /site/src/rules/design { Design }

pub view Toolbar() {
  <div class="row" style.gap="2px">
    <button class="ghost" disabled={not game.history.can_undo()} on.click={game.step_back()}>
      <Icon name={icons.undo_2}/>"Undo"
    </button>
    <button class="ghost" disabled={not game.history.can_redo()} on.click={game.step_forward()}>
      <Icon name={icons.redo_2}/>"Redo"
    </button>
    <button class="ghost" disabled={game.draft == Design {}} on.click={game.clear()}>
      <Icon name={icons.eraser}/>"Clear"
    </button>
  </div>
}
