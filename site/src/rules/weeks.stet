// The surveyor's design for each valley's week, as tools/survey_weeks.stet found it.
import ./design { Dam, Design, Line }
import ./grid { Spot }
import ./wall { Millions }

// A valley where the surveyor gave up has only its number.
const rows: Str = embed "weeks.csv"

pub fn surveyed_week(number: Int) -> (Design, Millions)? {
  fields = rows.lines()[number].split(',').list()
  if fields.size == 1 { return none }
  figures = fields.map(field => field.to_int() else panic("weeks.csv has only numbers"))
  design = Design {
    dam_a: Dam { line: line_of(figures[2..6]), height: figures[6] },
    dam_b: Dam { line: line_of(figures[7..11]), height: figures[11] },
    tunnel: line_of(figures[12..16]),
  }

  (design, figures[1])
}

fn line_of(ends: [Int]) -> Line {
  Line { from: Spot { x: ends[0], y: ends[1] }, to: Spot { x: ends[2], y: ends[3] } }
}
