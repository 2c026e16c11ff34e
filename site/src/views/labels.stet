// Words on the map. They're markup and not paint, so they stay legible at any size.
import /site/src/game
import /site/src/hints
import /site/src/playback
import /site/src/rules/design { Line, Part, dam_parts }
import /site/src/rules/grid { Spot, columns, rows }
import /site/src/rules/spill { spill_of }
import /site/src/steering
import /site/src/words

pub view Labels() {
  <div class="labels">
    for place in game.valley.settlements key place.name {
      south = place.houses.map(house => house.y).max() else continue
      <Pin spot={Spot { x: place.center.x, y: south }}><span class="place">{place.name}</span></Pin>
    }
    for index, line in hints.lines key index {
      <Tag spots={[line.from, line.to]} kind="hint">"Try a dam here"</Tag>
    }
    for part in dam_parts { <DamTags part={part}/> }
    <div class="key">
      <span class="ring"></span>"Lowest outlet"
      <span class="ground">
        if steering.cursor is some(spot) {
          "Ground {words.height(game.valley.terrain.height(spot))}"
        } else {
          "20 m contours"
        }
      </span>
    </div>
    <div class="scale">"1 km"</div>
    if steering.is_by_keys and steering.cursor is some(spot) {
      <Pin spot={spot}><span class="sight"></span></Pin>
    }
    // These come last, so that nothing can hide one.
    for index, lake in game.works.lakes key index {
      <Pin spot={Spot.of_cell(lake.outlet())}>
        <span class="ring" class.pond={not game.works.dams.any(dam => dam.lake == index)}></span>
      </Pin>
    }
  </div>
}

view DamTags(part: Part) {
  lake = game.works.lake(part) else return
  line = game.draft.line(part) else return

  <Tag spots={[line.from, line.to]} kind="lake">
    "{part.label} · {words.height(playback.level_behind(part) else lake.level)}"
  </Tag>

  // An outlet that's far from its dam is easy to overlook.
  if spill_of(game.works, part) is some(:saddle(meters) | :off_map(meters)) {
    outlet = Spot.of_cell(lake.outlet())
    <div class="cropped"><Pin spot={outlet}><span class="pulse"></span></Pin></div>
    if meters >= 500 { <Tag spots={[outlet]} kind="outlet">"Spills here"</Tag> }
  }
}

// A tag goes to the east of its spots, unless that would run off the map.
view Tag(spots: [Spot], kind: Literal, children: view()) {
  is_flipped = spots.any(spot => spot.x > columns * 3 / 4)
  beside = spots.max_by(spot => if is_flipped { -spot.x } else { spot.x }) else return

  <Pin spot={beside}>
    <span class="tag {kind}" class.flipped={is_flipped and beside.x > columns / 4}>children()</span>
  </Pin>
}

view Pin(spot: Spot, children: view()) {
  <div
    class="pin"
    style.left="{(F64(spot.x) + 0.5) * 100.0 / F64(columns)}%"
    style.top="{(F64(spot.y) + 0.5) * 100.0 / F64(rows)}%"
  >
    children()
  </div>
}
