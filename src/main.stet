// Reads the building from the command line, and prints the best signs and each car's odds.
import cli
import io
import system
import ./building { Building, Capacity, Timing, max_cars, occupied_floors, running_cars }
import ./car_lists { joined }
import ./outage { Outage }
import ./plan { best_plan, plan_around }
import ./report { OddsStyle }
import ./signs { Sign, names_real_cars }

const tool: Literal = "elevator-stops"

// Divides a building's floors among its elevators, to clear the morning crowd soonest. POPULATION
// is how many people work on floor 1, on floor 2 and so on. The lobby is floor 0.
// Each --sign fixes one zone, and the other floors and cars are planned around it. 2-4:1,3 gives
// floors 2 to 4 to cars 1 and 3, and 7:2 gives floor 7 to car 2. With 7-9 or 7, the cars are chosen
// for you. Cars are numbered from 1, in the order of --cars.
// --out 2 or --out 3,1 says which cars aren't running. The others keep their numbers. A car that's
// out is struck from any --sign and isn't replaced, so a sign that names cars needs one that runs.
// If the populations come straight after a list of cars, put -- before them.
data Options {
  populations: Populations,
  cars: Cars,         // how many riders each car holds, up to 500, as in 12,12,16,16
  travel: Size,       // time to travel one floor
  doors: Size,        // time to open and close the doors
  boarding: Size,     // time for one rider to get in or out
  signs: List<Sign>,  // keep these floors as one zone, with just these cars
  out: Outage?,       // plan without these cars, which are out of service
  exact: Bool,        // print the odds as exact fractions
} where travel > 0 or doors > 0 or boarding > 0, "--travel, --doors and --boarding can't all be 0"

Options is cli.Cli {
  populations as "POPULATION",
  cars as "--cars CAPACITIES",
  travel as "--travel SECONDS",
  doors as "--doors SECONDS",
  boarding as "--boarding SECONDS",
  signs as "--sign FLOORS[:CARS]",
  out as "--out CARS"
}

fn Options.cars_out(self) -> List<Int> { @out?.cars else [] }

type Populations = List<Size>
  where it.any(people => people > 0), "has to be above 0 for at least one floor",
    can_count(it), "adds up to too many people to count"

fn can_count(populations: [Size]) -> Bool {
  var total: Size = 0
  for people in populations { total = Size.of(total + people) else return false }
  true
}

data Cars { capacities: List<Capacity> } where 1 <= capacities.size <= max_cars

Cars is Shown {
  fn text(self) -> Text { joined(@capacities) }
}

Cars is FromText {
  misfit = "must be one to four capacities from 1 to 500, as in 12,12,16,16"

  fn read(text: Str) -> Cars? {
    var capacities = List<Capacity>()
    for part in text.split(',') { capacities.push(try Capacity.of(try part.trim().to_int())) }
    if 1 <= capacities.size <= max_cars { Cars { capacities } } else { none }
  }
}

// The command line in the order that it was typed, which Options doesn't keep. Each field of
// Options needs a case here.
data Layout { arguments: List<Argument> }

type Argument =
  | population(Text)
  | cars(Cars)
  | travel(Text)
  | doors(Text)
  | boarding(Text)
  | sign(Sign)
  | out(Outage)
  | exact
  | end_of_options

Layout is cli.Cli
Argument is cli.Cli { population as "POPULATION", end_of_options as "--" }

fn Layout.has_populations_together(self) -> Bool {
  runs = @arguments.split_where(argument => argument is not :population(_))
  runs.count(run => not run.is_empty()) <= 1
}

// Returns the option just before the populations, if it lists cars and the first population could
// be one more of them.
fn Layout.list_that_could_take(self, first: Size, car_count: Size) -> Text? {
  at = try @arguments.find_where(argument => argument is :population(_))
  could_be_car = 1 <= first <= car_count
  match try @arguments.get(at - 1) {
    :cars(cars) if car_count < max_cars and Capacity.of(first) is not none => "--cars {cars}"
    :out(out) if could_be_car => "--out {out}"
    :sign(sign) if could_be_car and not sign.cars.is_empty() => "--sign {sign}"
    else => none
  }
}

fn read_options() -> Options {
  claim if succeeds {
    every sign in result.signs { names_real_cars(sign, result.cars.capacities.size) }
  }

  options = cli.read<Options>(tool, reject_repeats: true)

  // A stray number, as in `--travel 2 8`, would otherwise be a floor, and move all those above it.
  words = Env.args()
  layout = cli.parse<Layout>(tool, words.map(word => word[..]))
  if not layout.has_populations_together() {
    fail cli.invalid(
      tool,
      "the populations must be given together, and capacities take commas, as in 12,12,16,16",
    )
  }

  // This comes before the checks of --out and --sign, which would be misled by the missing car.
  car_count = options.cars.capacities.size
  first = options.populations[0]
  if layout.list_that_could_take(first, car_count) is some(list) {
    advice = "If not, put the populations last, with -- before them to have them read as floors"
    fail cli.invalid(
      tool,
      system.unquoted_line("is a comma missing between {list} and {first}? {advice}"),
    )
  }

  out = options.cars_out()
  if outage.refusal(out, car_count) is some(reason) {
    fail cli.invalid(tool, system.unquoted_line(reason.message()))
  }

  if signs.refusal(options.signs, options.populations, car_count, out) is some(reason) {
    fail cli.invalid(tool, system.unquoted_line(reason.message()))
  }

  options
}

fn main() -> u8 {
  options = read_options() catch e { return cli.report(e) }
  building = Building {
    floors: occupied_floors(options.populations),
    cars: running_cars(options.cars.capacities, options.cars_out()),
    car_count: options.cars.capacities.size,
    timing: Timing { travel: options.travel, doors: options.doors, boarding: options.boarding },
  }

  style: OddsStyle = if options.exact { :exact } else { :percent }
  output = if options.signs.is_empty() {
    report.text(building, best_plan(building), style)
  } else {
    report.comparison_text(building, plan_around(building, options.signs), style)
  }

  io.write_stdout(output) catch e { return io.report(1, "{tool}: the output is incomplete: {e}") }

  0
}
