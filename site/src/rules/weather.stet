// The wind that a player has set for each night of the week.
import ./day { Wind, usual_wind }
import ./span { Span }

pub const strongest_wind = 6

pub type Night = Int where 0 <= it < 7
pub type Setting = Int where 0 <= it <= strongest_wind

pub type Weather { pub readonly nights: List<Wind> }
  claim @nights.size == 7
  claim every wind in @nights { wind <= strongest_wind }

pub fn Weather.usual(number: Int) -> Weather {
  claim result.nights == Span.week.winds(number)

  Weather { nights: Span.week.winds(number) }
}

pub fn Weather.set(edit self, night: Night, wind: Setting) {
  claim every index in 0..7 {
    @nights[index] == if index == night { wind } else { (old @nights)[index] }
  }

  @nights[night] = wind
}

// The wind on each night of a run. A single day's can't be changed.
pub fn Weather.winds(self, span: Span) -> List<Wind> {
  claim if span == :day { result == [3] } else { result == @nights }

  match span {
    :day => [usual_wind]
    :week => @nights
  }
}
