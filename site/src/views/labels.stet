// Words on the map. They're markup and not paint, so they stay legible at any size.
import /site/src/game
import /site/src/playback
import /site/src/rules/design { dam_parts }
import /site/src/rules/grid { Spot, columns, rows }
import /site/src/rules/spill { spill_of }
import /site/src/words

pub view Labels(cursor: Spot?) {
  <div class="labels">
    for place in game.valley.settlements key place.name {
      south = place.houses.map(house => house.y).max() else continue
      <Pin spot={Spot { x: place.center.x, y: south }}><span class="place">{place.name}</span></Pin>
    }
    for part in dam_parts {
      lake = game.works.lake(part) else continue
      line = game.draft.line(part) else continue
      (west, east) = if line.from.x <= line.to.x {
        (line.from, line.to)
      } else {
        (line.to, line.from)
      }
      is_flipped = east.x > columns * 3 / 4
      <Pin spot={if is_flipped { west } else { east }}>
        <span class="tag lake" class.flipped={is_flipped}>
          "{part.label} · {words.height(playback.level_behind(part) else lake.level)}"
        </span>
      </Pin>
      if spill_of(game.works, part) is some(:saddle(_) | :off_map(_)) {
        outlet = Spot.of_cell(lake.outlet())
        <Pin spot={outlet}>
          <span class="pulse"></span>
          <span
            class="tag outlet"
            class.flipped={outlet.x > columns * 3 / 4 or columns / 4 < outlet.x < east.x}
          >
            "Spills here"
          </span>
        </Pin>
      }
    }
    <div class="key">
      <span class="ring"></span>"Lowest outlet"
      <span class="ground">
        if cursor is some(spot) {
          "Ground {words.height(game.valley.terrain.height(spot))}"
        } else {
          "20 m contours"
        }
      </span>
    </div>
    <div class="scale">"1 km"</div>
    // These come last, so that nothing can hide one.
    for index, lake in game.works.lakes key index {
      <Pin spot={Spot.of_cell(lake.outlet())}>
        <span class="ring" class.pond={not game.works.dams.any(dam => dam.lake == index)}></span>
      </Pin>
    }
  </div>
}

view Pin(spot: Spot, children: view()) {
  <div
    class="pin"
    style.left="{(F64(spot.x) + 0.5) * 100.0 / F64(columns)}%"
    style.top="{(F64(spot.y) + 0.5) * 100.0 / F64(rows)}%"
  >
    children()
  </div>
}
