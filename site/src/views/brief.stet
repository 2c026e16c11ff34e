// What the town wants, and how the design's price compares.
import /site/src/game
import /site/src/progress
import /site/src/words

pub view Brief() {
  live cost = game.works.cost()
  live budget = game.benchmark?.budget()
  live best = progress.best_cost(game.valley.number, game.span)
  live stars = @best.map(price => game.valley.stars_for(game.span, price)) else 0

  <section class="brief">
    <h2>"Light {game.valley.town().name} for a {game.span.name}"</h2>
    <p>
      match game.span {
        :day => "Wind pumps water uphill until dawn. Then the town lives on what falls back, and needs "
        :week => "Some nights have little wind, so the lakes must store more than a day's water. The town needs "
      }
      "{game.valley.benchmark.peak} MW by supper."
    </p>
    <ul>
      <Goal is_met={@stars >= 1}>
        if game.span == :day {
          "Keep the lights on until midnight"
        } else {
          "Keep the lights on for all seven days"
        }
      </Goal>
      if game.benchmark is some(benchmark) {
        <Goal is_met={@stars >= 2}>
          "Do it within the {words.money(benchmark.budget())} budget"
        </Goal>
        <Goal is_met={@stars >= 3}>"Beat the surveyor's {words.money(benchmark.cost)}"</Goal>
      } else {
        <Goal is_met={@stars >= 2}>"Do it at any price: there's no budget"</Goal>
        <Goal is_met={@stars >= 3}>"Succeed where the surveyor gave up"</Goal>
      }
    </ul>
    <div class="total" class.over={@budget is some(budget) and @cost > budget}>
      <span>"Your design"</span>
      <strong>{words.money(@cost)}</strong>
      if @budget is some(budget) {
        <progress aria-label="Budget spent" max={budget} value={min(@cost, budget)}></progress>
      }
    </div>
    if @best is some(best) {
      <div class="best">
        <small>"Best so far: {words.money(best)}"</small>
        if game.can_bring_back {
          <button class="small" on.click={game.bring_back_best()}>"Bring back best"</button>
        }
      </div>
    }
  </section>
}

view Goal(is_met: Bool, children: view()) {
  <li class.met={is_met}>
    <span role="img" aria-label={if is_met { "Earned" } else { "Not yet earned" }}>
      if is_met { "★" } else { "☆" }
    </span>
    children()
  </li>
}
