// What the tests in end_to_end/ share. They run the real main on a simulated machine, and have a
// file for each subject.
import server/scenarios { CommandResult }
import ./model { FixedSign }
import ./report_model { listed }

// The times and populations of README.md's examples.
pub const timing = "--travel 2 --doors 8 --boarding 1"
pub const offices = "0 40 55 60 80 80 45 0 70 65 30 25"

pub fn with_tool(scene: fn()) { scenarios.run(main, autostart: false, scene) }

pub fn refused(message: Str) -> CommandResult {
  CommandResult { exit_code: 2, stderr: "elevator-stops: {message} (see --help)\n" }
}

pub const apart =
  "the populations must be given together, and capacities take commas, as in 12,12,16,16"

pub fn missed_comma(list: Str, number: Int) -> CommandResult {
  refused(
    "is a comma missing between {list} and {number}? If not, put the populations last, "
      + "with -- before them to have them read as floors"
  )
}

pub fn sign_option(sign: FixedSign) -> Text {
  floors = "--sign {sign.lowest}-{sign.highest}"
  if sign.car_numbers.is_empty() { floors } else { "{floors}:{listed(sign.car_numbers, ",")}" }
}
