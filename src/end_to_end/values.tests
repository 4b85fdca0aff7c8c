// Which capacities, times and populations are accepted, and their limits.
import server/scenarios { CommandResult, run_command }
import ../main { refused, timing, with_tool }

test "a capacity may have spaces around it, and a +" with scenarios {
  expected = """
    Sign        Cars  People  Clear in
    Floors 1-3  1, 2      11    1m 36s

    The last car is back in 1m 36s. No split of the floors is quicker.

    Car  Sign        Capacity  Trips  Avg stops  Avg highest  Avg round trip
    1    Floors 1-3         2      3        1.5          2.7           34.6s
    2    Floors 1-3         3      2        1.7          2.9           39.2s

    Floors 1-3, car 1: odds for 2 riders
    Highest  Stops  Chance
          1      1  16/121
          3      1  49/121
          3      2  56/121

    Floors 1-3, car 2: odds for 3 riders
    Highest  Stops  Chance
          1      1  64/1331
          3      1  343/1331
          3      2  84/121

    """
  with_tool(() => {
    expect run_command("--cars '2, +3' {timing} --exact 4 0 7")
      == CommandResult { stdout: expected }
  })
}

test "a car's number may have neither" with scenarios {
  cars = each("1, 2", "1,+2")
  with_tool(() => {
    expect run_command("--cars 4,4,4 {timing} --out '{cars}' 20 30")
      == refused("--out must be car numbers joined by commas, as in 2 or 3,1")
    expect run_command("--cars 4,4,4 {timing} --sign '1:{cars}' 20 30")
      == refused("--sign must be floors with or without cars, as in 2-4:1,3 or 7:2 or 7-9 or 7")
  })
}

test "cars that make no sense are refused" with scenarios {
  with_tool(() => {
    expect run_command("--cars {each("0", "501", "4,-1", "4,", "4,x", "1,2,3,4,5")} {timing} 9")
      == refused("--cars must be one to four capacities from 1 to 500, as in 12,12,16,16")
  })
}

test "capacities that ran together for want of a comma are refused" with scenarios {
  with_tool(() => {
    run = run_command("--cars {each("12121616", "12,12,1616")} {timing} 40 50")
    expect (run.exit_code, run.stdout) == (2, "")
  })
}

test "times that make no sense are refused" with scenarios {
  with_tool(() => {
    expect run_command("--cars 4 9") == refused("--travel is needed")
    expect run_command("--cars 4 --travel 1.5 --doors 8 --boarding 1 9")
      == refused("--travel has to be an integer")
    expect run_command("--cars 4 --travel 2 --doors -8 --boarding 1 9")
      == refused("--doors must be at least 0, and not too large")
    expect run_command("--cars 4 --travel 0 --doors 0 --boarding 0 9")
      == refused("--travel, --doors and --boarding can't all be 0")
  })
}

test "populations that make no sense are refused" with scenarios {
  with_tool(() => {
    nobody = refused("POPULATION: has to be above 0 for at least one floor")
    expect run_command("--cars 4 {timing}") == nobody
    expect run_command("--cars 4 {timing} 0 0") == nobody
    expect run_command("--cars 4 {timing} 3 -1")
      == refused("POPULATION must be at least 0, and not too large")
    expect run_command("--cars 4 {timing} {1 << 56} 1")
      == refused("POPULATION: adds up to too many people to count")
  })
}

test "an option that's given twice is refused, so that no car or time is dropped" with scenarios {
  (option, value) =
    each(("--cars", "16,16"), ("--travel", "3"), ("--doors", "5"), ("--boarding", "2"))
  with_tool(() => {
    expect run_command("--cars 12,12 {timing} {option} {value} 40 50 60")
      == refused("{option} was given twice")
  })
}

test "the largest populations and times that are accepted don't overflow" with scenarios {
  with_tool(() => {
    most = 1 << 56
    slowest = "--travel {most} --doors {most} --boarding {most}"
    populations = each("{most}", "{most - 1} 1", "1 {most - 2} 1")
    run = run_command("--cars {each("1", "3", "1,2,3,40")} {slowest} {populations}")
    expect (run.exit_code, run.stderr) == (0, "")
  })
}

// Each kind of number has a limit, which NOTES.md gives. One that's too large to work with and
// isn't refused makes this test run out of time or memory.
test "a number of any length, in any place, gets a plan or is refused" with scenarios {
  var numbers = [12, 16, 2, 8, 1, 40, 50]
  place = each(0..numbers.size)
  numbers[place] = 10.pow(each(0..=18))
  [first_car, second_car, travel, doors, boarding, low_floor, high_floor] = numbers
  is_allowed = max(first_car, second_car) <= 500 and numbers[place] <= 1 << 56

  with_tool(() => {
    times = "--travel {travel} --doors {doors} --boarding {boarding}"
    run = run_command("--cars {first_car},{second_car} {times} {low_floor} {high_floor}")
    expect run.exit_code == if is_allowed { 0 } else { 2 }
    expect run.stdout.contains("The last car is back in") == is_allowed
  })
}
