// The wind on each night of the week, which is a valley's usual one until the player changes it.
import ./day { Wind, single_day_wind }
import ./span { Span }

pub const strongest_wind = 6

// From Monday to Sunday. The valleys take these in turn.
const usual_weeks: List<List<Wind>> = [
  [5, 4, 1, 4, 2, 2, 4],
  [6, 2, 2, 2, 4, 3, 3],
  [3, 4, 6, 0, 4, 3, 3],
]

pub type Night = Int where 0 <= it < 7
pub type Setting = Int where 0 <= it <= strongest_wind

pub type Weather { pub readonly nights: List<Wind> }
  claim @nights.size == 7
  claim every wind in @nights { wind <= strongest_wind }

// What the page calls "Usual wind", in the valley that has this number.
pub fn Weather.usual(number: Int) -> Weather {
  claim result.nights == usual_weeks[(number - 1) % usual_weeks.size]

  Weather { nights: usual_weeks[(number - 1) % usual_weeks.size] }
}

pub fn Weather.set(edit self, night: Night, wind: Setting) {
  claim every index in 0..7 {
    @nights[index] == if index == night { wind } else { (old @nights)[index] }
  }

  @nights[night] = wind
}

// The wind on each night of a run. A single day's can't be changed.
pub fn Weather.winds(self, span: Span) -> List<Wind> {
  claim result.size == span.days
  claim if span == :day { result == [3] } else { result == @nights }

  match span {
    :day => [single_day_wind]
    :week => @nights
  }
}
