// The price and the budget, for a narrow window, where the brief is far below the map.
import /site/src/game
import /site/src/words

pub view Tally() {
  live cost = game.works.cost()
  live budget = game.valley.benchmark.budget()

  <p class="tally" class.over={@cost > @budget}>
    <span>"Your design " <strong>{words.money(@cost)}</strong></span>
    <span>"Budget " <b>{words.money(@budget)}</b></span>
  </p>
}
