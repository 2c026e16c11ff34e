// Prints site/src/rules/weeks.csv afresh, in about ten minutes on four cores:
//
//     stet build tools/survey_weeks.stet && tmp/survey_weeks
//
// Players' stars depend on those prices, so a row that has been released mustn't change.
import parallel
import /site/src/rules/design { Line }
import /site/src/rules/valley { Number, Valley, last_valley }
import /site/src/rules/week_survey { survey_week }

const heading = "valley,price,x,y,x,y,Dam A's height,x,y,x,y,Dam B's height,tunnel's x,y,x,y"

fn ends(line: Line) -> Text { "{line.from.x},{line.from.y},{line.to.x},{line.to.y}" }

fn row(number: Number) -> Text {
  valley = Valley(number)
  design = survey_week(valley) else return "{number}"
  (some(a), some(b), some(tunnel)) =
    (design.dam_a, design.dam_b, design.tunnel) else panic("a winner has all of its parts")
  "{number},{valley.build(design).cost()},{ends(a.line)},{a.height},{ends(b.line)},{b.height},{ends(tunnel)}"
}

fn main() {
  Console.print(heading)
  for text in parallel.filled_by(last_valley, index => row(index + 1)) { Console.print(text) }
}
