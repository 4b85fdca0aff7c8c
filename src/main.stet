// Reads the building from the command line, and prints the best signs and each car's odds.
import cli
import io
import ./command_line { read_options, tool }
import ./plan { best_plan, plan_around }
import ./report { OddsStyle }

fn main() -> u8 {
  options = read_options() catch e { return cli.report(e) }
  building = options.building()
  style: OddsStyle = if options.exact { :exact } else { :percent }
  output = if options.signs.is_empty() {
    report.text(building, best_plan(building), style)
  } else {
    report.comparison_text(building, plan_around(building, options.signs), style)
  }

  io.write_stdout(output) catch e { return io.report(1, "{tool}: the output is incomplete: {e}") }

  0
}
