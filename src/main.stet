// Reads the building from the command line, and prints the best signs and each car's odds.
import cli
import io
import system
import ./options { Options }
import ./outage
import ./placement
import ./plan { best_plan, plan_around }
import ./report { OddsStyle }
import ./signs { names_real_cars }

const tool: Literal = "elevator-stops"

// Makes the checks that go beyond one value, in the order that their refusals come.
fn refusal(words: [Str], options: Options) -> Text? {
  claim if result is none {
    every sign in options.signs { names_real_cars(sign, options.cars.capacities.size) }
  }

  // This is first, since a missed comma would mislead the other checks.
  if placement.refusal(words, options) is some(reason) { return reason.message() }

  car_count = options.cars.capacities.size
  out = options.cars_out()
  if outage.refusal(out, car_count) is some(reason) { return reason.message() }
  signs.refusal(options.signs, options.populations, car_count, out)?.message()
}

fn read_options() -> Options {
  claim if succeeds {
    every sign in result.signs { names_real_cars(sign, result.cars.capacities.size) }
  }

  options = cli.read<Options>(tool, reject_repeats: true)
  words = Env.args()
  if refusal(words.map(word => word[..]), options) is some(message) {
    fail cli.invalid(tool, system.unquoted_line(message))
  }

  options
}

fn main() -> u8 {
  options = read_options() catch e { return cli.report(e) }
  building = options.building()
  style: OddsStyle = if options.exact { :exact } else { :percent }
  output = if options.signs.is_empty() {
    report.text(building, best_plan(building), style)
  } else {
    report.comparison_text(building, plan_around(building, options.signs), style)
  }

  io.write_stdout(output) catch e { return io.report(1, "{tool}: the output is incomplete: {e}") }

  0
}
