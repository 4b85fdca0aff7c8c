// Every printed figure is the model's, and the printed signs can be given back.
import server/scenarios { run_command }
import ../building { CarCount }
import ../main { sign_option, with_tool }
import ../model { random_outage }
import ../report { OddsStyle }
import ../report_model { expected_lines, last_return, listed }
import ../samples { Morning, Sample, SeveralCars }

fn arguments_for(morning: Morning, style: OddsStyle) -> Text {
  Morning { populations, capacities, timing, fixed_signs, out } = morning
  [
    "{if style == :exact { "--exact " } else { "" }}--cars {listed(capacities, ",")}",
    "--travel {timing.travel} --doors {timing.doors} --boarding {timing.boarding}",
    fixed_signs.map(sign_option).join(" "),
    if out.is_empty() { "" } else { "--out {listed(out, ",")}" },
    "-- {listed(populations, " ")}",
  ].join(" ")
}

fn expect_true_report(morning: Morning, style: OddsStyle) {
  run = run_command(arguments_for(morning, style))
  expect (run.exit_code, run.stderr) == (0, "")

  // The verdict's time is that of the moment that it names.
  expect run.stdout.contains("\nThe last car is back in {last_return(morning)}. ")
  expect run.stdout.lines().map(line => line.words().list().join(" "))
    == expected_lines(morning, style)
}

// Turns each row such as "Floors 2-6   1, 2   315   21m 34s" into "--sign 2-6:1,2".
fn printed_signs(sign_table: Str) -> Text {
  options = sign_table.lines()[1..].map(row => {
    words = row.words().list()
    "--sign {words[1]}:{words[2..words.size - 3].join("")}"
  })

  options.join(" ")
}

fn expect_same_tables_from_printed_signs(morning: Morning, style: OddsStyle) {
  unsigned = arguments_for(Morning { ..morning, fixed_signs: [] }, style)

  with_tool(() => {
    for arguments in [unsigned, arguments_for(morning, style)] {
      first = run_command(arguments).stdout.split_text("\n\n").map(part => "{part}")
      again = run_command("{printed_signs(first[0])} {unsigned}").stdout
        .split_text("\n\n")
        .map(part => "{part}")

      // The second section is the verdict.
      expect again[0] == first[0] and again[2..] == first[2..]
      if arguments == unsigned { expect again[1].ends_with("\nNo other signs are quicker.") }
    }
  })
}

test "every printed figure is the model's" (
  sample: Sample,
  installed_count: CarCount,
  style: OddsStyle,
) with scenarios {
  morning = sample.morning(installed_count) else return
  with_tool(() => expect_true_report(morning, style))
}

// These have an idle car, cars of unequal trips under one sign, thousands of people, chances near
// nothing and near certainty, and halves to round.
test "every printed figure is the model's for lopsided buildings" with scenarios {
  morning = Morning {
    populations: each([0, 1], [1, 0, 2400], [1500, 1, 0, 1], [1, 3], [40, 40, 40, 40]),
    capacities: each([1], [2], [4, 1], [1, 3, 1], [2, 2, 4, 4]),
    timing: model.Timing { travel: 1, doors: 7, boarding: 2 },
  }

  with_tool(() => expect_true_report(morning, each(OddsStyle.all)))
}

test "every printed figure is the model's when signs are fixed" (
  sample: Sample,
  installed_count: CarCount,
  seed: u64,
  style: OddsStyle,
) with scenarios {
  morning = sample.morning(installed_count)?.with_random_signs(seed) else return
  with_tool(() => expect_true_report(morning, style))
}

test "the printed signs, given back, get the same tables" (
  sample: Sample,
  installed_count: CarCount,
  seed: u64,
  style: OddsStyle,
) with scenarios {
  morning = sample.morning(installed_count)?.with_random_signs(seed) else return
  expect_same_tables_from_printed_signs(morning, style)
}

test "with cars out, every printed figure is the model's, and the signs can be given back" (
  sample: Sample,
  installed_count: SeveralCars,
  seeds: [u64; 2],
  style: OddsStyle,
) with scenarios {
  out = random_outage(seeds[0], installed_count)
  morning = sample.morning(installed_count, out)?.with_random_signs(seeds[1]) else return
  with_tool(() => {
    expect_true_report(morning, style)
    expect_true_report(Morning { ..morning, fixed_signs: [] }, style)
  })

  expect_same_tables_from_printed_signs(morning, style)
}
