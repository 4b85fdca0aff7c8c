// Words the joint odds of stops and highest floor.
import unicode { Align }
import ./fraction { Fraction, whole }
import ./odds { Outcome }

// Lays the odds out in percent, with a row for each highest floor and a column for each number of
// stops.
pub fn grid(outcomes: [Outcome]) -> Text {
  most_stops = outcomes.map(outcome => outcome.stops).max() else panic("a car goes somewhere")
  header: List<Text> = ["Highest \\ stops"] + List.filled_by(most_stops, index => "{index + 1}")

  var rows: List<List<Text>> = [header + ["Any"]]
  for same_floor in outcomes.chunks_by(outcome => outcome.highest_floor) {
    rows.push(row("{same_floor[0].highest_floor}", same_floor, most_stops))
  }

  rows.push(row("Any", outcomes, most_stops))
  unicode.format_table(rows, List.filled(most_stops + 2, Align.right))
}

fn row(label: Str, outcomes: [Outcome], most_stops: Size) -> List<Text> {
  var by_stops = List.filled(most_stops, whole(0)), total = whole(0)
  for outcome in outcomes {
    by_stops[outcome.stops - 1] = outcome.chance.plus(by_stops[outcome.stops - 1])
    total = outcome.chance.plus(total)
  }

  var cells: List<Text> = [label]
  for chance in by_stops + [total] { cells.push(percent(chance)) }
  cells
}

// Rounding never makes an outcome look impossible or certain when it isn't.
fn percent(chance: Fraction) -> Text {
  if chance.numerator.is_zero() { return "-" }
  if chance.numerator == chance.denominator { return "100" }
  rounded = chance.times(100).tenths_text()
  if rounded == "0.0" { "<0.1" } else if rounded == "100.0" { ">99.9" } else { rounded }
}

// Lists each outcome's chance as a fraction in lowest terms.
pub fn exact_list(outcomes: [Outcome]) -> Text {
  var rows: List<List<Text>> = [["Highest", "Stops", "Chance"]]
  for outcome in outcomes {
    rows.push(["{outcome.highest_floor}", "{outcome.stops}", outcome.chance.exact_text()])
  }

  unicode.format_table(rows, [:right, :right, :left])
}

test "only what's impossible or certain looks that way" {
  shown = [0, 1, 5, 1234, 9994, 9995, 10_000].map(
    count => percent(whole(Size(count)).divided_by(whole(10_000)))
  )
  expect shown == ["-", "<0.1", "0.1", "12.3", "99.9", ">99.9", "100"]
}
