// Reads the command line, and refuses one that can't get a plan.
import cli
import system
import ./options { Options }
import ./outage
import ./placement
import ./signs { names_real_cars }

pub const tool: Literal = "elevator-stops"

pub fn read_options() -> Options {
  claim if succeeds {
    every sign in result.signs { names_real_cars(sign, result.cars.capacities.size) }
  }

  options = cli.read<Options>(tool, reject_repeats: true)
  words = Env.args()
  if refusal(words.map(word => word[..]), options) is some(message) {
    fail cli.invalid(tool, system.unquoted_line(message))
  }

  options
}

// Makes the checks that go beyond one value, in the order that their refusals come.
fn refusal(words: [Str], options: Options) -> Text? {
  claim if result is none {
    every sign in options.signs { names_real_cars(sign, options.cars.capacities.size) }
  }

  installed_count = options.cars.capacities.size
  first = options.populations[0]
  out = options.cars_out()

  // A missed comma would mislead the checks of --out and --sign, so it comes before them.
  if placement.refusal(words, first, installed_count) is some(reason) { return reason.message() }
  if outage.refusal(out, installed_count) is some(reason) { return reason.message() }
  signs.refusal(options.signs, options.populations, installed_count, out)?.message()
}
