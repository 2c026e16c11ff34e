// The lines and designs that tests share. They're for valley 1, apart from the last.
import ./design { Dam, DamHeight, Design, Line }
import ./samples { line }

pub const high_dam = line(67, 25, 71, 29)
pub const low_dam = line(57, 64, 64, 64)
pub const deep_tunnel = line(70, 24, 60, 68)
pub const dam_below_village = line(85, 37, 102, 46)

// With high_dam and deep_tunnel, this makes a design that can run, and traps a pond.
pub const slanting_dam = line(52, 70, 64, 66)

// A dam that spills at each edge of the map, and its outlet.
pub const dams_at_edges = [
  (line(14, 46, 0, 56), (0, 56)),
  (line(139, 53, 143, 73), (143, 75)),
  (line(90, 0, 65, 21), (58, 0)),
  (line(73, 88, 102, 81), (85, 95)),
]

pub fn design_of(dam_a: (Line, DamHeight), dam_b: (Line, DamHeight), tunnel: Line) -> Design {
  Design {
    dam_a: Dam { line: dam_a.0, height: dam_a.1 },
    dam_b: Dam { line: dam_b.0, height: dam_b.1 },
    tunnel,
  }
}

pub fn with_low_dam_at(height: DamHeight) -> Design {
  design_of((high_dam, 51), (low_dam, height), deep_tunnel)
}

// These are the heights that dragging its lines gives. It costs $202M, and only wins the day.
pub const untuned_design = with_low_dam_at(57)

// This costs $168M, which beats the surveyor, and wins the day but not the week.
pub const day_winner = with_low_dam_at(37)

// This costs $180M, and wins the usual week too.
pub const week_winner = design_of((line(66, 27, 72, 27), 58), (low_dam, 41), line(69, 26, 60, 65))

// This costs $156M in valley 6, and goes dark after that week's windless night.
pub const day_winner_in_valley_6 =
  design_of((line(52, 8, 55, 5), 30), (line(43, 59, 43, 62), 50), line(54, 7, 44, 60))
