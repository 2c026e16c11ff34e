// A drag on the map, which either draws a part or moves one of its ends.
import ./design { Dam, Design, Line, Part }
import ./grid { Spot }
import ./terrain { Terrain }
import ./wall { Wall, bank_to_bank, height_to_reach }

// A shorter line than this is taken for a slip of the hand.
const shortest_meters = 100

// The anchor stays where it is, and the other end moves from `origin` as the pointer does.
pub type Stroke {
  pub readonly part: Part,
  pub readonly anchor: Spot,
  origin: Spot,
  pressed_at: Spot,
  pub pointer: Spot,
}

// Begins to draw a part afresh.
pub fn Stroke.new(part: Part, spot: Spot) -> Stroke {
  Stroke { part, anchor: spot, origin: spot, pressed_at: spot, pointer: spot }
}

// Picks up the nearest end, if there's one in reach.
pub fn grab(design: Design, spot: Spot, reach_meters: Int) -> Stroke? {
  var strokes = List<Stroke>()
  for part in Part.all {
    line = design.line(part) else continue
    for (anchor, origin) in [(line.from, line.to), (line.to, line.from)] {
      strokes.push(Stroke { part, anchor, origin, pressed_at: spot, pointer: spot })
    }
  }

  strokes.retain(stroke => stroke.origin.meters_to(spot) <= reach_meters)
  strokes.min_by(stroke => stroke.origin.meters_to(spot))
}

// The design as it would be if the stroke ended now.
pub fn Stroke.applied(self, terrain: Terrain, design: Design) -> Design {
  claim @part == :dam_a or result.dam_a == design.dam_a
  claim @part == :dam_b or result.dam_b == design.dam_b
  claim @part == :tunnel or result.tunnel == design.tunnel

  tip = @origin.moved(@pointer.x - @pressed_at.x, @pointer.y - @pressed_at.y)
  if tip == @origin or @anchor.meters_to(tip) < shortest_meters { return design }

  line = Line { from: @anchor, to: tip }
  if @part == :tunnel { return Design { ..design, tunnel: line } }
  if @anchor != @origin and design.dam(@part) is some(dam) {
    design.with_dam(@part, reshaped(terrain, dam, line))
  } else {
    design.with_dam(@part, bank_to_bank(terrain, line))
  }
}

// A dam whose height was chosen by hand keeps its crest, and any other follows its banks.
fn reshaped(terrain: Terrain, dam: Dam, line: Line) -> Dam {
  if dam == bank_to_bank(terrain, dam.line) { return bank_to_bank(terrain, line) }
  Dam { line, height: height_to_reach(terrain, line, Wall(terrain, dam).crest) }
}
