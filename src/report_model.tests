// Works out what the command should print, a slow and obvious way. It calls none of the wording.
import ./model { Load, Ratio, average, best_times, in_service, trip_seconds }
import ./plan { Plan, best_plan, plan_around }
import ./report { OddsStyle }
import ./samples { Morning }

fn plan_for(morning: Morning) -> Plan {
  if morning.fixed_signs.is_empty() { return best_plan(morning.building()) }
  plan_around(morning.building(), morning.signs()).kept
}

// Only the zones and their cars come from the plan. The rest comes from the model, and the columns
// aren't padded.
pub fn expected_lines(morning: Morning, style: OddsStyle) -> List<Text> {
  Morning { populations, capacities, timing, .. } = morning
  var signs: List<Text> = ["Sign Cars People Clear in"]
  var cars: List<Text> = ["Car Sign Capacity Trips Avg stops Avg highest Avg round trip"]
  var odds = List<Text>()
  for planned in plan_for(morning).banks {
    bank = morning.model_bank(planned)
    (low, high) = (bank.start + 1, bank.end)
    name = if low == high { "Floor {low}" } else { "Floors {low}-{high}" }
    rush = bank.rush(populations, capacities, timing)
    time = minutes(rush.all_back)
    numbers = listed(bank.car_numbers, ", ")
    signs.push("{name} {numbers} {bank.people(populations).with_commas()} {time}")

    for index, number in bank.car_numbers {
      capacity = capacities[number - 1]
      loads = bank.loads(populations, capacity)
      trips = rush.trips[index].with_commas()
      stops = tenths(average(loads, load => load.stops))
      highest = tenths(average(loads, load => load.highest_floor))
      round_trip = tenths(average(loads, load => trip_seconds(load, capacity, timing)))
      cars.push("{number} {name} {capacity} {trips} {stops} {highest} {round_trip}s")

      alike = bank.car_numbers.filter(other => capacities[other - 1] == capacity)
      if number != alike[0] { continue }
      title = "{name}, car{plural(alike.size)} {listed(alike, ", ")}: "
        + "odds for {capacity} rider{plural(capacity)}"
      odds.append(match style {
        :percent => ["", "{title}, in percent"] + grid_lines(loads)
        :exact => ["", title] + exact_lines(loads)
      })
    }
  }

  signs + [""] + verdict_lines(morning) + [""] + cars + odds
}

// Follows the crowd to each of the plan's zones, and returns when the last car is back.
pub fn last_return(morning: Morning) -> Text {
  Morning { populations, capacities, timing, .. } = morning
  times = plan_for(morning).banks.map(planned => {
    var served = List.filled(populations.size, 0)
    for floor in planned.floors { served[floor.number - 1] = populations[floor.number - 1] }

    bank = model.Bank { ..morning.model_bank(planned), start: 0, end: served.size }
    bank.time(served, capacities, timing)
  })

  minutes(model.latest(times))
}

fn verdict_lines(morning: Morning) -> List<Text> {
  Morning { populations, capacities, timing, fixed_signs, out } = morning
  best = best_times(populations, capacities, timing, out: out)[0]
  running = in_service(capacities.size, out)
  undivided = model.Bank { start: 0, end: populations.size, car_numbers: running }.time(
    populations, capacities, timing,
  )
  no_signs = "With no signs it would take {minutes(undivided)}."
  if fixed_signs.is_empty() {
    ending: Text = if best.is_below(undivided) {
      no_signs
    } else {
      "No split of the floors is quicker."
    }

    return ["The last car is back in {minutes(best)}. {ending}"]
  }

  kept = best_times(populations, capacities, timing, fixed_signs, out)[0]
  [
    "The last car is back in {minutes(kept)}. {no_signs}",
    if best.is_below(kept) {
      "The best signs would take {minutes(best)}."
    } else {
      "No other signs are quicker."
    },
  ]
}

// Here none stands for any floor, or any number of stops.
fn chance(loads: [Load], floor: Int?, stops: Int?) -> Ratio {
  average(loads, load => {
    is_match = load.highest_floor == (floor else load.highest_floor)
      and load.stops == (stops else load.stops)
    if is_match { 1 } else { 0 }
  })
}

fn grid_lines(loads: [Load]) -> List<Text> {
  columns = distinct(loads.map(load => load.stops))
  var lines: List<Text> = ["Highest \\ stops {listed(columns, " ")} Any"]
  for floor in distinct(loads.map(load => load.highest_floor)) {
    lines.push("{floor} {grid_cells(loads, floor, columns)}")
  }

  lines + ["Any {grid_cells(loads, none, columns)}"]
}

fn grid_cells(loads: [Load], floor: Int?, columns: [Int]) -> Text {
  cells = columns.map(stops => in_percent(chance(loads, floor, stops)))
  "{cells.join(" ")} {in_percent(chance(loads, floor, none))}"
}

fn exact_lines(loads: [Load]) -> List<Text> {
  var outcomes = loads.map(load => (load.highest_floor, load.stops)).sorted()
  outcomes.dedup()
  var lines: List<Text> = ["Highest Stops Chance"]
  for (floor, stops) in outcomes {
    lines.push("{floor} {stops} {chance(loads, floor, stops).lowest_terms()}")
  }

  lines
}

fn in_percent(odds: Ratio) -> Text {
  if odds.above == 0 { return "-" }
  if odds.above == odds.below { return "100" }
  if 2000 * odds.above < odds.below { return "<0.1" }
  if 2000 * odds.above >= 1999 * odds.below { return ">99.9" }
  tenths(Ratio { above: 100 * odds.above, below: odds.below })
}

fn nearest(above: Int, below: Int) -> Int {
  above / below + if 2 * (above % below) >= below { 1 } else { 0 }
}

fn tenths(number: Ratio) -> Text {
  count = nearest(10 * number.above, number.below)
  "{count / 10}.{count % 10}"
}

fn minutes(time: Ratio) -> Text {
  seconds = nearest(time.above, time.below)
  "{seconds / 60}m {(seconds % 60).zero_pad(2)}s"
}

fn distinct(numbers: [Int]) -> List<Int> { Set.of(numbers).keys().sorted() }

pub fn listed(numbers: [Int], separator: Str) -> Text { numbers.map(n => "{n}").join(separator) }

fn plural(count: Int) -> Str {
  if count == 1 { "" } else { "s" }
}
