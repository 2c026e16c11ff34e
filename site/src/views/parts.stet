// A card for each part of the design, with its figures and controls.
import /site/src/game
import /site/src/hints
import /site/src/rules/design { Dam, Part, lowest_dam, tallest_dam }
import /site/src/rules/spill { spill_of }
import /site/src/rules/trim { trimmed_height }
import /site/src/words

pub view Parts() {
  <div class="parts">
    for part in Part.all { <Card part={part}/> }
  </div>
}

view Card(part: Part) {
  live is_selected = game.selected == part
  live cost = if part == :tunnel {
    game.works.tunnel?.cost
  } else {
    game.works.dam(part)?.wall.cost
  }

  <section class="part part-{part.name}" class.selected={@is_selected}>
    <button
      class="plain"
      aria-label="Draw {part.label}"
      aria-pressed={@is_selected}
      on.click={game.select(part)}
    >
      <span class="dot"></span>
      <strong>{part.label}</strong>
      if @is_selected {
        <small>
          if @cost is none { "drag on the map to draw" } else { "a new drag redraws it" }
        </small>
      }
      <span class="price">
        if @cost is some(cost) { {words.money(cost)} }
      </span>
    </button>
    if game.draft.dam(part) is some(dam) { <DamFigures part={part} dam={dam}/> }
    if part == :tunnel { <TunnelFigures/> }
  </section>
}

view DamFigures(part: Part, dam: Dam) {
  <div class="height">
    <input
      type="range"
      aria-label="Height of {part.label}"
      min={lowest_dam}
      max={tallest_dam}
      value={dam.height}
      on.input={game.set_height(part, value)}
    />
    <span>"{dam.height} m tall, {words.distance(dam.line.meters())} long"</span>
  </div>
  if game.works.lake(part) is some(lake) and spill_of(game.works, part) is some(kind) {
    <p>
      "Holds {words.volume(lake.volume(game.works.surface))}. "
      <span class.leak={kind != :over_crest}>"Spills {words.spill(kind)}. "</span>
      if trimmed_height(game.valley.terrain, game.works, part, dam) is some(needed) {
        <button class="link" on.click={game.trim(part, needed)}>
          "Trim {dam.height - needed} m of wasted wall"
        </button>
      }
    </p>
  } else {
    <p class="leak">"Holds no water."</p>
  }
  if hints.surveyors_height(part) is some(height) {
    <p class="surveyor">"The surveyor's dam here is {height} m tall."</p>
  }
}

view TunnelFigures() {
  tunnel = game.works.tunnel else return

  <p>
    "{words.distance(tunnel.meters)} long."
    if game.verdict is :ready(scheme) {
      drop = scheme.plant.upper.brim() - scheme.plant.lower.brim()
      " Can move {words.volume(scheme.plant.usable_water())} between lakes {words.height(drop)} apart in height."
    }
  </p>
}
