// Which outlets the map points out, beyond the ring that every outlet has.
import /site/src/rules/spill { Spill }

pub type Emphasis = ring_only | pulse | pulse_and_tag

// An outlet that's away from its dam is easy to overlook, so it pulses. A tag takes up room on the
// map, so that's kept for one that's 500 m away or more.
pub table emphasis_of(spill: Spill?) -> Emphasis {
  some(:saddle(500..) | :off_map(500..)) => :pulse_and_tag
  some(:saddle(_) | :off_map(_))         => :pulse
  else                                   => :ring_only
}

expect emphasis_of(some(:saddle(499))) == :pulse
  and emphasis_of(some(:off_map(500))) == :pulse_and_tag

expect emphasis_of(some(:over_other_dam)) == :ring_only and emphasis_of(none) == :ring_only
