// What the town wants, and how the design's price compares.
import /site/src/game
import /site/src/words

pub view Brief() {
  live cost = game.works.cost()
  live budget = game.valley.budget()

  <section class="brief">
    <h2>"Light {game.valley.town().name} for a day"</h2>
    <p>
      "Wind pumps water uphill until dawn. Then the town lives on what falls back, and needs "
      "{game.valley.benchmark.peak} MW by supper."
    </p>
    <div class="total" class.over={@cost > @budget}>
      <span>"Your design"</span>
      <strong>{words.money(@cost)}</strong>
      <progress aria-label="Budget spent" max={@budget} value={min(@cost, @budget)}></progress>
    </div>
  </section>
}
