// Where the populations may stand: together, and not where the first could be one more car.
import random
import server/scenarios { CommandResult, run_command }
import ../building { Capacity }
import ../main { apart, missed_comma, offices, refused, sign_option, timing, with_tool }
import ../model { random_outage, random_signs }
import ../report_model { listed }
import ../samples { People, SeveralCars }

// Some of these look like an option's value, and one starts with a dash.
table Spelling | word: Str {
  zero         | "0"
  two          | "2"
  eight        | "8"
  minus_zero   | "-0"
  plus_one     | "+1"
}

// Returns the options in a random order, each with its value after either a space or an `=`.
fn shuffled_options(seed: u64, is_exact: Bool, has_sign: Bool) -> List<Text> {
  var rng = random.new(seed), options = List<Text>()
  for (name, value) in [("--cars", 2), ("--travel", 2), ("--doors", 8), ("--boarding", 1)] {
    options.push(if rng.below(2) == 0 { "{name} {value}" } else { "{name}={value}" })
  }

  if is_exact { options.push("--exact") }
  if has_sign {
    options.push(if rng.below(2) == 0 { "--sign 1-4" } else { "--sign=1-4" })
  }

  rng.shuffle(edit options)
  options
}

test "populations may come before the options" with scenarios {
  expected = """
    Sign        Cars  People  Clear in
    Floors 1-3  1          4    1m 09s

    The last car is back in 1m 09s. No split of the floors is quicker.

    Car  Sign        Capacity  Trips  Avg stops  Avg highest  Avg round trip
    1    Floors 1-3         2      2        1.4          2.9           34.5s

    Floors 1-3, car 1: odds for 2 riders
    Highest  Stops  Chance
          1      1  1/16
          3      1  9/16
          3      2  3/8

    """
  with_tool(() => {
    expect run_command("1 0 3 --cars 2 {timing} --exact") == CommandResult { stdout: expected }
  })
}

test "populations may come between the options" with scenarios {
  expected = """
    Sign     Cars  People  Clear in
    Floor 1  1          4    0m 48s
    Floor 5  2          2    0m 40s

    The last car is back in 0m 48s. With no signs it would take 1m 13s.

    Car  Sign     Capacity  Trips  Avg stops  Avg highest  Avg round trip
    1    Floor 1         2      2        1.0          1.0           24.0s
    2    Floor 5         2      1        1.0          5.0           40.0s

    Floor 1, car 1: odds for 2 riders, in percent
    Highest \\ stops    1  Any
                  1  100  100
                Any  100  100

    Floor 5, car 2: odds for 2 riders, in percent
    Highest \\ stops    1  Any
                  5  100  100
                Any  100  100

    """
  with_tool(() => {
    expect run_command("--cars 2,2 --travel 2 4 0 0 0 2 --doors 8 --boarding 1")
      == CommandResult { stdout: expected }
  })
}

test "a stray number isn't taken for a floor" with scenarios {
  arguments = each(
    "--cars 12 12 16 16 {timing} 0 40 55 60 80 80 45 0 70 65 30 25",
    "--cars 4 --travel 2 8 --doors 8 --boarding 1 4 5",
    "--cars 4 {timing} 4 --exact 5",
    "--cars 4 {timing} 4 -- 5",
    "0 --cars 4 {timing} 4 5",
  )
  with_tool(() => { expect run_command(arguments) == refused(apart) })
}

test "a --sign or an --out among the populations parts them" with scenarios {
  with_tool(() => {
    expect run_command("--cars 2,2 {timing} 4 {each("--sign 1", "--sign=1")} 4") == refused(apart)
    expect run_command("--cars 4,4 {timing} 20 {each("--out 1", "--out=1")} 30") == refused(apart)
  })
}

test "--out may stand anywhere but among the populations" with scenarios {
  var words: List<Text> = ["--cars 2,3,4", "--sign 1:1,2", "4", "0", "5", timing, "--exact"]
  without_out = words.join(" ")
  at = each(0..=words.size)
  words.insert(at, each("--out 2", "--out=2"))

  with_tool(() => {
    usual = run_command("{without_out} --out 2")
    expect (usual.exit_code, usual.stderr) == (0, "")
    expect run_command(words.join(" ")) == if at is 3 | 4 { refused(apart) } else { usual }
  })
}

test "populations get the same plan wherever they stand, unless anything parts them" (
  spellings: [Spelling; 3],
  seed: u64,
  is_exact: Bool,
  has_sign: Bool,
  ends_options: Bool,
) with scenarios {
  populations = spellings.map(spelling => "{spelling.word}") + ["5"]
  var options = shuffled_options(seed, is_exact, has_sign)
  if ends_options { options.push("--") }

  with_tool(() => {
    style = if is_exact { "--exact" } else { "" }
    sign = if has_sign { "--sign 1-4" } else { "" }
    usual = run_command("{style} {sign} --cars 2 {timing} {populations.join(" ")}")
    expect (usual.exit_code, usual.stderr) == (0, "")

    for cut in 1..populations.size {
      for start in 0..=options.size {
        // The one exception is a first population that could be a second car.
        first = populations[0].to_int() else panic("each spelling is a number")
        is_after_cars = start > 0 and options[start - 1].starts_with("--cars")
        together = if is_after_cars and first > 0 { missed_comma("--cars 2", first) } else { usual }

        for end in start..=options.size {
          between = options[start..end]
          words =
            options[..start] + populations[..cut] + between + populations[cut..] + options[end..]
          expect run_command(words.join(" "))
            == if between.is_empty() { together } else { refused(apart) }
        }
      }
    }
  })
}

test "a car whose comma was missed isn't taken for floor 1" with scenarios {
  with_tool(() => {
    expect run_command("--cars 12,12,16,16 {timing} --out 3 1 {offices}")
      == missed_comma("--out 3", 1)
    expect run_command("{timing} --cars 12,12,16 16 {offices}")
      == missed_comma("--cars 12,12,16", 16)
    expect run_command("--cars 12,12,16,16 {timing} --sign 2-6:1 2 {offices}")
      == missed_comma("--sign 2-6:1", 2)
  })
}

test "a missed comma goes by the population's value, however it and the list are spelled"
    with scenarios {
  with_tool(() => {
    expect run_command("--cars 4,4 {timing} --out=2 01 30") == missed_comma("--out 2", 1)
    expect run_command("{timing} --cars '04, +4' 4 30") == missed_comma("--cars 4,4", 4)
    expect run_command("--cars 4,4,4 {timing} --sign 1 --sign=2-2:03 1 30 30 --sign 3:2")
      == missed_comma("--sign 2:3", 1)
  })
}

test "after --, a small first population is a floor" with scenarios {
  expected = """
    Sign     Cars  People  Clear in
    Floor 1  1          2    0m 24s
    Floor 2  2          9    1m 30s

    The last car is back in 1m 30s. With no signs it would take 1m 10s.
    The best signs would take 1m 10s.

    Car  Sign     Capacity  Trips  Avg stops  Avg highest  Avg round trip
    1    Floor 1         4      1        1.0          1.0           28.0s
    2    Floor 2         4      3        1.0          2.0           32.0s

    Floor 1, car 1: odds for 4 riders
    Highest  Stops  Chance
          1      1  1

    Floor 2, car 2: odds for 4 riders
    Highest  Stops  Chance
          2      1  1

    """
  with_tool(() => {
    expect run_command("--cars 4,4 {timing} --exact --sign 1:1 -- 2 9")
      == CommandResult { stdout: expected }
  })
}

test "a first population that no car could hold is a floor" with scenarios {
  expected = """
    Sign     Cars  People  Clear in
    Floor 1  1      2,400  880m 00s

    The last car is back in 880m 00s. No split of the floors is quicker.

    Car  Sign     Capacity  Trips  Avg stops  Avg highest  Avg round trip
    1    Floor 1         1  2,400        1.0          1.0           22.0s

    Floor 1, car 1: odds for 1 rider, in percent
    Highest \\ stops    1  Any
                  1  100  100
                Any  100  100

    """
  with_tool(() => {
    expect run_command("{timing} --cars 1 2400") == CommandResult { stdout: expected }
  })
}

test "a population is refused just when it could be one more of the list before it" with scenarios {
  // The option before the populations, any others, and the most that one more of its list could be.
  (last, others, most) = each(
    ("--cars 2", "", 500),
    ("--cars 2,2,2", "--out 1", 500),
    ("--cars 2,2,2,2", "--out 1", 0),
    ("--out 1", "--cars 2,2", 2),
    ("--out 3,1", "--cars 2,2,2,2", 4),
    ("--sign 2:1", "--cars 2,2,2", 3),
    ("--sign 2:1,2", "--cars 2,2,2,2 --out 1", 4),
    ("--sign 2", "--cars 2,2,2 --sign 1:1", 0),
    ("--exact", "--cars 2,2 --out 1", 0),
  )

  with_tool(() => {
    for first in [0, 1, 2, 3, 4, 5, 500, 501] {
      usual = run_command("{first} 7 {timing} {others} {last}")
      expected = if 1 <= first <= most { missed_comma(last, first) } else { usual }
      expect not usual.stderr.contains("comma")
      expect run_command("{timing} {others} {last} {first} 7") == expected
      expect run_command("{others} {last.replace(" ", "=")} +0{first} 7 {timing}") == expected
      expect run_command("{timing} {others} {last} -- {first} 7") == usual
    }
  })
}

test "a command that loses any one of its commas never gets a plan" (
  sample: [People; 5],
  capacities: [Capacity; 4],
  installed_count: SeveralCars,
  seeds: [u64; 3],
) with scenarios {
  populations = sample.map(people => Int(people))
  if populations.sum() == 0 { return }

  out = random_outage(seeds[0], installed_count)
  var lists: List<Text> = [
    "--cars {listed(capacities[..installed_count].map(capacity => Int(capacity)), ",")}",
    "--out {listed(out, ",")}",
  ]
  lists.append(random_signs(seeds[1], populations, installed_count, out).map(sign_option))
  var rng = random.new(seeds[2])
  rng.shuffle(edit lists)
  options = lists.map(list => list.replace(" ", if rng.below(2) == 0 { " " } else { "=" }))

  with_tool(() => {
    for at in 0..=options.size {
      command = (options[..at] + [listed(populations, " ")] + options[at..]).join(" ")
      for index, byte in command.bytes {
        if byte != ',' { continue }
        run = run_command("{timing} {command[..index]} {command[index + 1..]}")
        expect (run.exit_code, run.stdout) == (2, "")
      }
    }
  })
}
