// Reads the building from the command line, and prints the best signs and each car's odds.
import cli
import io
import system
import ./building { Capacity, max_cars }
import ./options { Cars, Options }
import ./outage { Outage }
import ./plan { best_plan, plan_around }
import ./report { OddsStyle }
import ./signs { Sign, names_real_cars }

const tool: Literal = "elevator-stops"

// The command line in the order that it was typed, which Options doesn't keep. Each field of
// Options needs a case here.
data Layout { arguments: List<Argument> }

type Argument =
  | population(Text)
  | cars(Cars)
  | travel(Text)
  | doors(Text)
  | boarding(Text)
  | sign(Sign)
  | out(Outage)
  | exact
  | end_of_options

Layout is cli.Cli
Argument is cli.Cli { population as "POPULATION", end_of_options as "--" }

fn Layout.has_populations_together(self) -> Bool {
  runs = @arguments.split_where(argument => argument is not :population(_))
  runs.count(run => not run.is_empty()) <= 1
}

// Returns the option just before the populations, if it lists cars and the first population could
// be one more of them.
fn Layout.list_that_could_take(self, first: Size, car_count: Size) -> Text? {
  at = try @arguments.find_where(argument => argument is :population(_))
  could_be_car = 1 <= first <= car_count
  match try @arguments.get(at - 1) {
    :cars(cars) if car_count < max_cars and Capacity.of(first) is not none => "--cars {cars}"
    :out(out) if could_be_car => "--out {out}"
    :sign(sign) if could_be_car and not sign.cars.is_empty() => "--sign {sign}"
    else => none
  }
}

fn read_options() -> Options {
  claim if succeeds {
    every sign in result.signs { names_real_cars(sign, result.cars.capacities.size) }
  }

  options = cli.read<Options>(tool, reject_repeats: true)

  // A stray number, as in `--travel 2 8`, would otherwise be a floor, and move all those above it.
  words = Env.args()
  layout = cli.parse<Layout>(tool, words.map(word => word[..]))
  if not layout.has_populations_together() {
    fail cli.invalid(
      tool,
      "the populations must be given together, and capacities take commas, as in 12,12,16,16",
    )
  }

  // This comes before the checks of --out and --sign, which would be misled by the missing car.
  car_count = options.cars.capacities.size
  first = options.populations[0]
  if layout.list_that_could_take(first, car_count) is some(list) {
    advice = "If not, put the populations last, with -- before them to have them read as floors"
    fail cli.invalid(
      tool,
      system.unquoted_line("is a comma missing between {list} and {first}? {advice}"),
    )
  }

  out = options.cars_out()
  if outage.refusal(out, car_count) is some(reason) {
    fail cli.invalid(tool, system.unquoted_line(reason.message()))
  }

  if signs.refusal(options.signs, options.populations, car_count, out) is some(reason) {
    fail cli.invalid(tool, system.unquoted_line(reason.message()))
  }

  options
}

fn main() -> u8 {
  options = read_options() catch e { return cli.report(e) }
  building = options.building()
  style: OddsStyle = if options.exact { :exact } else { :percent }
  output = if options.signs.is_empty() {
    report.text(building, best_plan(building), style)
  } else {
    report.comparison_text(building, plan_around(building, options.signs), style)
  }

  io.write_stdout(output) catch e { return io.report(1, "{tool}: the output is incomplete: {e}") }

  0
}
