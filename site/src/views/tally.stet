// The price and the budget, for a narrow window, where the brief is far below the map.
import /site/src/game
import /site/src/words

pub view Tally() {
  live cost = game.works.cost()
  live budget = game.benchmark?.budget()

  <p class="tally" class.over={@budget is some(budget) and @cost > budget}>
    <span>"Your design " <strong>{words.money(@cost)}</strong></span>
    if @budget is some(budget) {
      <span>"Budget " <b>{words.money(budget)}</b></span>
    } else {
      <span>"The surveyor gave up"</span>
    }
  </p>
}
