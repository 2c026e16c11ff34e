// What the player has drawn.
import json { Json }
import ./grid { Spot }

pub const lowest_dam = 5
pub const tallest_dam = 120

// A dam's height in meters, above the lowest ground that it crosses.
pub type DamHeight = Int where lowest_dam <= it <= tallest_dam

pub data Line { from: Spot, to: Spot } where from != to
pub Line is Json

pub data Dam { line: Line, height: DamHeight }
pub Dam is Json

pub data Design { dam_a: Dam? = none, dam_b: Dam? = none, tunnel: Line? = none }
pub Design is Json

pub table Part | label: Str {
  dam_a        | "Dam A"
  dam_b        | "Dam B"
  tunnel       | "Tunnel"
}

pub const dam_parts = [Part.dam_a, Part.dam_b]

pub fn Line.between(from: Spot, to: Spot) -> Line? {
  if from == to { none } else { Line { from, to } }
}

pub fn Line.meters(self) -> Int { @from.meters_to(@to) }

pub fn Line.middle(self) -> Spot { Spot { x: (@from.x + @to.x) / 2, y: (@from.y + @to.y) / 2 } }

pub fn Line.spots(self) -> List<Spot> { @from.line_to(@to) }

pub fn Design.dam(self, part: Part) -> Dam? {
  match part {
    :dam_a => @dam_a
    :dam_b => @dam_b
    :tunnel => none
  }
}

pub fn Design.line(self, part: Part) -> Line? {
  if part == :tunnel { @tunnel } else { @dam(part)?.line }
}

pub fn Design.with_dam(self, part: Part, dam: Dam) -> Design {
  require part != :tunnel

  if part == :dam_a { Design { ..self, dam_a: dam } } else { Design { ..self, dam_b: dam } }
}
