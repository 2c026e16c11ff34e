// Words on the map. They're markup and not paint, so they stay legible at any size.
import browser
import /site/src/game
import /site/src/hints
import /site/src/layout/emphasis { emphasis_of }
import /site/src/layout/room { map_height, map_width }
import /site/src/layout/sizes { name_spot }
import /site/src/layout/tags { Tag, place_tags }
import /site/src/playback
import /site/src/rules/design { Part, dam_parts }
import /site/src/rules/grid { Spot, columns, rows }
import /site/src/rules/spill { spill_of }
import /site/src/steering
import /site/src/words

// The size of the labels' type in ticks. It's larger on a small map, and none until it's measured.
var em: Int? = none

live placed: List<Tag> = if @em is some(em) {
  place_tags(game.valley.settlements, game.draft, game.works, hints.lines, em)
} else {
  []
}

fn measure(labels: HTMLElement) {
  pixels = window.get_computed_style(labels).font_size.strip_suffix("px")?.to_float() else return
  @em = (pixels * F64(map_width) / labels.get_bounding_client_rect().width).ceil().to_int()
}

pub view Labels() {
  <div class="labels" on.mount={ResizeObserver(_ => measure(element)).observe(element)}>
    for place in game.valley.settlements key place.name {
      <Pin spot={name_spot(place)}><span class="place">{place.name}</span></Pin>
    }
    for part in dam_parts { <Pulse part={part}/> }
    for index, tag in @placed key index { <PlacedTag tag={tag}/> }
    <div class="key">
      <span class="ring"></span>"Lowest outlet"
      <span class="ground">
        if steering.cursor is some(spot) {
          "Ground {words.height(game.valley.terrain.height(spot))}"
        } else {
          "20 m contours"
        }
      </span>
    </div>
    <div class="scale">"1 km"</div>
    if steering.is_by_keys and steering.cursor is some(spot) {
      <Pin spot={spot}><span class="sight"></span></Pin>
    }
    // These come last, so that nothing can hide one.
    for index, lake in game.works.lakes key index {
      <Pin spot={Spot.of_cell(lake.outlet())}>
        <span class="ring" class.pond={not game.works.dams.any(dam => dam.lake == index)}></span>
      </Pin>
    }
  </div>
}

view Pulse(part: Part) {
  lake = game.works.lake(part) else return

  if emphasis_of(spill_of(game.works, part)) != :ring_only {
    <div class="cropped">
      <Pin spot={Spot.of_cell(lake.outlet())}><span class="pulse"></span></Pin>
    </div>
  }
}

view PlacedTag(tag: Tag) {
  <span
    class="tag"
    class.hint={tag.subject == :hint}
    class.lake={tag.subject is :lake(_)}
    class.outlet={tag.subject == :outlet}
    style.left="{F64(tag.area.left) * 100.0 / F64(map_width)}%"
    style.top="{F64(tag.area.top) * 100.0 / F64(map_height)}%"
    style.width="{F64(tag.area.width) * 100.0 / F64(map_width)}%"
    style.height="{F64(tag.area.height) * 100.0 / F64(map_height)}%"
  >
    match tag.subject {
      :hint => "Try a dam here"
      :lake(part) => if (playback.level_behind(part) else game.works.lake(part)?.level)
          is some(level) {
        "{part.label} · {words.height(level)}"
      }
      :outlet => "Spills here"
    }
  </span>
}

view Pin(spot: Spot, children: view()) {
  <div
    class="pin"
    style.left="{(F64(spot.x) + 0.5) * 100.0 / F64(columns)}%"
    style.top="{(F64(spot.y) + 0.5) * 100.0 / F64(rows)}%"
  >
    children()
  </div>
}
