// What the town wants, and how the design's price compares.
import /site/src/game
import /site/src/progress
import /site/src/words

pub view Brief() {
  live cost = game.works.cost()
  live budget = game.valley.benchmark.budget()
  live best = progress.best_cost(game.valley.number)
  live stars = @best.map(price => game.valley.stars_for(:day, price)) else 0

  <section class="brief">
    <h2>"Light {game.valley.town().name} for a day"</h2>
    <p>
      "Wind pumps water uphill until dawn. Then the town lives on what falls back, and needs "
      "{game.valley.benchmark.peak} MW by supper."
    </p>
    <ul>
      <Goal is_met={@stars >= 1}>"Keep the lights on until midnight"</Goal>
      <Goal is_met={@stars >= 2}>"Do it within the {words.money(@budget)} budget"</Goal>
      <Goal is_met={@stars >= 3}>
        "Beat the surveyor's {words.money(game.valley.benchmark.cost)}"
      </Goal>
    </ul>
    <div class="total" class.over={@cost > @budget}>
      <span>"Your design"</span>
      <strong>{words.money(@cost)}</strong>
      <progress aria-label="Budget spent" max={@budget} value={min(@cost, @budget)}></progress>
    </div>
    if @best is some(best) {
      <div class="best">
        <small>"Best so far: {words.money(best)}"</small>
        if game.can_bring_back {
          <button class="small" on.click={game.bring_back_best()}>"Bring back best"</button>
        }
      </div>
    }
  </section>
}

view Goal(is_met: Bool, children: view()) {
  <li class.met={is_met}>
    <span role="img" aria-label={if is_met { "Earned" } else { "Not yet earned" }}>
      if is_met { "★" } else { "☆" }
    </span>
    children()
  </li>
}
