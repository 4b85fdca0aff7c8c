// Words a plan for the manager.
import unicode
import ./building { Building, Capacity, CarPosition, population }
import ./fraction { Fraction, nat }
import ./odds { joint_odds }
import ./odds_report
import ./plan { Bank, Comparison, Plan, undivided_seconds }
import ./trip { expected_trip }

pub type OddsStyle = percent | exact

pub fn text(building: Building, plan: Plan, style: OddsStyle) -> Text {
  with_tables(building, plan, verdict(building, plan), style)
}

// Words the plan that keeps the manager's signs, and says what they cost.
pub fn comparison_text(building: Building, plans: Comparison, style: OddsStyle) -> Text {
  with_tables(building, plans.kept, comparison_verdict(building, plans), style)
}

fn with_tables(building: Building, plan: Plan, summary: Text, style: OddsStyle) -> Text {
  var sections: List<Text> = [sign_table(building, plan), summary, car_table(building, plan)]
  for bank in plan.banks {
    by_capacity = bank.car_positions.group_by(position => building.running[position].capacity)
    for capacity, positions in by_capacity {
      sections.push(odds_section(building, bank, positions, capacity, style))
    }
  }

  sections.join("\n")
}

fn sign_table(building: Building, plan: Plan) -> Text {
  var rows: List<List<Text>> = [["Sign", "Cars", "People", "Clear in"]]
  for bank in plan.banks {
    people = population(bank.floors).with_commas()
    numbers = car_numbers(building, bank.car_positions)
    rows.push([sign(bank), numbers, people, clock(bank.clearing.seconds)])
  }

  unicode.format_table(rows, [:left, :left, :right, :right])
}

fn verdict(building: Building, plan: Plan) -> Text {
  undivided = undivided_seconds(building)
  if undivided.is_at_most(plan.seconds) {
    return "{all_back(plan)} No split of the floors is quicker.\n"
  }

  "{all_back(plan)} {with_no_signs(undivided)}\n"
}

// The manager's signs may be worse than none, so this always gives the time with none.
fn comparison_verdict(building: Building, plans: Comparison) -> Text {
  Comparison { kept, free } = plans
  first_line = "{all_back(kept)} {with_no_signs(undivided_seconds(building))}"
  if kept.seconds.is_at_most(free.seconds) { return "{first_line}\nNo other signs are quicker.\n" }
  "{first_line}\nThe best signs would take {clock(free.seconds)}.\n"
}

fn all_back(plan: Plan) -> Text { "The last car is back in {clock(plan.seconds)}." }

fn with_no_signs(seconds: Fraction) -> Text { "With no signs it would take {clock(seconds)}." }

fn car_table(building: Building, plan: Plan) -> Text {
  var rows: List<List<Text>> = [
    ["Car", "Sign", "Capacity", "Trips", "Avg stops", "Avg highest", "Avg round trip"],
  ]
  for bank in plan.banks {
    for index, position in bank.car_positions {
      capacity = building.running[position].capacity
      trip = expected_trip(bank.floors, capacity, building.timing)
      rows.push([
        car_numbers(building, [position]),
        sign(bank),
        capacity.with_commas(),
        bank.clearing.loading.trips[index].with_commas(),
        trip.stops.tenths_text(),
        trip.highest_floor.tenths_text(),
        "{trip.seconds.tenths_text()}s",
      ])
    }
  }

  unicode.format_table(rows, [:left, :left, :right, :right, :right, :right, :right])
}

// Cars of one size under one sign have the same odds, so they share a section.
fn odds_section(
  building: Building,
  bank: Bank,
  positions: [CarPosition],
  capacity: Capacity,
  style: OddsStyle,
) -> Text {
  noun = if positions.size == 1 { "car" } else { "cars" }
  numbers = car_numbers(building, positions)
  title = "{sign(bank)}, {noun} {numbers}: odds for {capacity.with_noun("rider")}"
  outcomes = joint_odds(bank.floors, capacity)
  match style {
    :percent => "{title}, in percent\n{odds_report.grid(outcomes)}"
    :exact => "{title}\n{odds_report.exact_list(outcomes)}"
  }
}

fn sign(bank: Bank) -> Text {
  lowest = bank.floors[0].number
  highest = bank.floors[bank.floors.size - 1].number
  if lowest == highest { "Floor {lowest}" } else { "Floors {lowest}-{highest}" }
}

fn car_numbers(building: Building, positions: [CarPosition]) -> Text {
  positions.map(position => "{building.running[position].number}").join(", ")
}

// Writes a time to the nearest second, as in "12m 05s".
fn clock(seconds: Fraction) -> Text {
  split = seconds.rounded().div_rem(nat(60)) else panic("60 isn't zero")
  "{split.quotient}m {split.remainder.decimal().pad_start(2, '0')}s"
}

expect clock(fraction.whole(725)) == "12m 05s"
expect clock(Fraction { numerator: nat(119), denominator: nat(2) }) == "1m 00s"
