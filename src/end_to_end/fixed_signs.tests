// --sign: the plan around fixed signs, its verdict, and the signs that are refused.
import server/scenarios { CommandResult, run_command }
import ../main { offices, refused, timing, with_tool }

test "signs that settle everything are simply timed" with scenarios {
  expected = """
    Sign         Cars  People  Clear in
    Floors 2-6   1, 2     315   20m 56s
    Floors 7-12  3, 4     235   16m 24s

    The last car is back in 20m 56s. With no signs it would take 24m 07s.
    The best signs would take 15m 30s.

    Car  Sign         Capacity  Trips  Avg stops  Avg highest  Avg round trip
    1    Floors 2-6         12     14        4.6          6.0           92.4s
    2    Floors 2-6         12     13        4.6          6.0           92.4s
    3    Floors 7-12        16      8        4.7         11.8          124.7s
    4    Floors 7-12        16      7        4.7         11.8          124.7s

    Floors 2-6, cars 1, 2: odds for 12 riders, in percent
    Highest \\ stops     1     2     3     4     5   Any
                  2  <0.1     -     -     -     -  <0.1
                  3  <0.1  <0.1     -     -     -  <0.1
                  4  <0.1  <0.1  <0.1     -     -  <0.1
                  5  <0.1  <0.1   0.5   2.4     -   3.0
                  6  <0.1  <0.1   3.2  33.4  60.4  97.0
                Any  <0.1   0.1   3.7  35.9  60.4   100

    Floors 7-12, cars 3, 4: odds for 16 riders, in percent
    Highest \\ stops     1     2    3     4     5   Any
                  7  <0.1     -    -     -     -  <0.1
                  9  <0.1  <0.1    -     -     -  <0.1
                 10  <0.1  <0.1  1.4     -     -   1.4
                 11  <0.1  <0.1  0.4  14.7     -  15.1
                 12  <0.1  <0.1  0.2  13.2  70.0  83.5
                Any  <0.1  <0.1  2.0  27.9  70.0   100

    """
  with_tool(() => {
    expect run_command("--cars 12,12,16,16 {timing} --sign 7-12:4,3 --sign 1-6:1,2 {offices}")
      == CommandResult { stdout: expected }
  })
}

test "a tenant keeps its own car" with scenarios {
  expected = """
    Sign          Cars  People  Clear in
    Floors 2-4    2        155   15m 30s
    Floors 5-7    3        205   19m 47s
    Floors 9-10   4        135   14m 06s
    Floors 11-12  1         55    7m 50s

    The last car is back in 19m 47s. With no signs it would take 24m 07s.
    The best signs would take 15m 30s.

    Car  Sign          Capacity  Trips  Avg stops  Avg highest  Avg round trip
    2    Floors 2-4          12     13        3.0          4.0           71.7s
    3    Floors 5-7          16     13        3.0          7.0           91.8s
    4    Floors 9-10         16      9        2.0         10.0           96.0s
    1    Floors 11-12        12      5        2.0         12.0           96.0s

    Floors 2-4, car 2: odds for 12 riders, in percent
    Highest \\ stops     1    2     3   Any
                  2  <0.1    -     -  <0.1
                  3  <0.1  0.3     -   0.3
                  4  <0.1  3.3  96.4  99.7
                Any  <0.1  3.6  96.4   100

    Floors 5-7, car 3: odds for 16 riders, in percent
    Highest \\ stops     1    2     3   Any
                  5  <0.1    -     -  <0.1
                  6  <0.1  1.9     -   1.9
                  7  <0.1  0.1  98.0  98.1
                Any  <0.1  2.0  98.0   100

    Floors 9-10, car 4: odds for 16 riders, in percent
    Highest \\ stops     1      2    Any
                  9  <0.1      -   <0.1
                 10  <0.1  >99.9  >99.9
                Any  <0.1  >99.9    100

    Floors 11-12, car 1: odds for 12 riders, in percent
    Highest \\ stops     1     2   Any
                 11   0.1     -   0.1
                 12  <0.1  99.9  99.9
                Any   0.1  99.9   100

    """
  with_tool(() => {
    expect run_command("--cars 12,12,16,16 {timing} --sign 11-12:1 {offices}")
      == CommandResult { stdout: expected }
  })
}

test "a sign without cars has them chosen" with scenarios {
  expected = """
    Sign          Cars  People  Clear in
    Floors 2-4    1        155   15m 30s
    Floor 5       2         80    6m 52s
    Floors 6-9    3        195   21m 03s
    Floors 10-12  4        120   14m 35s

    The last car is back in 21m 03s. With no signs it would take 24m 07s.
    The best signs would take 15m 30s.

    Car  Sign          Capacity  Trips  Avg stops  Avg highest  Avg round trip
    1    Floors 2-4          12     13        3.0          4.0           71.7s
    2    Floor 5             12      7        1.0          5.0           60.0s
    3    Floors 6-9          16     13        3.0          9.0           99.9s
    4    Floors 10-12        16      8        3.0         12.0          111.6s

    Floors 2-4, car 1: odds for 12 riders, in percent
    Highest \\ stops     1    2     3   Any
                  2  <0.1    -     -  <0.1
                  3  <0.1  0.3     -   0.3
                  4  <0.1  3.3  96.4  99.7
                Any  <0.1  3.6  96.4   100

    Floor 5, car 2: odds for 12 riders, in percent
    Highest \\ stops    1  Any
                  5  100  100
                Any  100  100

    Floors 6-9, car 3: odds for 16 riders, in percent
    Highest \\ stops     1    2     3   Any
                  6  <0.1    -     -  <0.1
                  7  <0.1  0.1     -   0.1
                  9  <0.1  1.5  98.4  99.9
                Any  <0.1  1.6  98.4   100

    Floors 10-12, car 4: odds for 16 riders, in percent
    Highest \\ stops     1    2     3   Any
                 10  <0.1    -     -  <0.1
                 11  <0.1  2.4     -   2.4
                 12  <0.1  1.0  96.6  97.6
                Any  <0.1  3.4  96.6   100

    """
  with_tool(() => {
    expect run_command("--cars 12,12,16,16 {timing} --sign 5 {offices}")
      == CommandResult { stdout: expected }
  })
}

test "a sign may take in empty floors, and cost nothing" with scenarios {
  expected = """
    Sign     Cars  People  Clear in
    Floor 1  2          4    0m 48s
    Floor 5  1          2    0m 40s

    The last car is back in 0m 48s. With no signs it would take 1m 13s.
    No other signs are quicker.

    Car  Sign     Capacity  Trips  Avg stops  Avg highest  Avg round trip
    2    Floor 1         2      2        1.0          1.0           24.0s
    1    Floor 5         2      1        1.0          5.0           40.0s

    Floor 1, car 2: odds for 2 riders
    Highest  Stops  Chance
          1      1  1

    Floor 5, car 1: odds for 2 riders
    Highest  Stops  Chance
          5      1  1

    """
  with_tool(() => {
    expect run_command("--cars 2,2 {timing} --exact --sign 1-3:2 4 0 0 0 2")
      == CommandResult { stdout: expected }
  })
}

test "the rest is divided well when a fixed sign is the slowest" with scenarios {
  expected = """
    Sign        Cars     People  Clear in
    Floors 1-3  1, 3, 4      12    1m 06s
    Floor 4     2             8    2m 24s

    The last car is back in 2m 24s. With no signs it would take 1m 56s.
    The best signs would take 1m 39s.

    Car  Sign        Capacity  Trips  Avg stops  Avg highest  Avg round trip
    1    Floors 1-3         2      2        1.6          2.1           33.1s
    3    Floors 1-3         2      2        1.6          2.1           33.1s
    4    Floors 1-3         2      2        1.6          2.1           33.1s
    2    Floor 4            2      4        1.0          4.0           36.0s

    Floors 1-3, cars 1, 3, 4: odds for 2 riders
    Highest  Stops  Chance
          1      1  1/4
          2      1  1/9
          2      2  1/3
          3      1  1/36
          3      2  5/18

    Floor 4, car 2: odds for 2 riders
    Highest  Stops  Chance
          4      1  1

    """
  with_tool(() => {
    expect run_command("--cars 2,2,2,2 {timing} --exact --sign 4:2 6 4 2 8")
      == CommandResult { stdout: expected }
  })
}

test "the order of the signs makes no difference, even where divisions tie" with scenarios {
  rest = "--cars 2,2,2,2 --travel 0 --doors 8 --boarding 1 4 4 4 4"
  with_tool(() => {
    usual = run_command("--sign 1 --sign 2:3 --sign 4 {rest}")
    expect usual.exit_code == 0
    expect run_command("--sign 4 --sign 2:3 --sign 1 {rest}") == usual
    expect run_command("--sign 2-2:3 --sign 4 {rest} --sign 1") == usual
  })
}

test "the verdict gives the time with no signs, even if that's quicker" with scenarios {
  with_tool(() => {
    lines = run_command("--cars 12,12,16,16 {timing} --sign 2:2,3,4 {offices}").stdout.lines()
    expect lines[4] == "The last car is back in 91m 52s. With no signs it would take 24m 07s."
  })
}

test "the verdict compares exact times, and not rounded ones" with scenarios {
  with_tool(() => {
    expect run_command("--cars 2,2 {timing} --sign 1-3 3 3 1").stdout.lines()[3..5] == [
      "The last car is back in 1m 06s. With no signs it would take 1m 06s.",
      "The best signs would take 1m 06s.",
    ]
  })
}

test "signs that are unsound, or can't be kept, are refused" with scenarios {
  with_tool(() => {
    expect run_command("--cars 2,2 {timing} --sign 2:1 4 4 4")
      == refused("too few cars: what's left needs 2 cars, and --sign leaves 1")
    expect run_command("--cars 2,2,2 {timing} --sign 1:1 --sign 2:2 4 4")
      == refused("--sign leaves no floors for car 3")
    expect run_command("--cars 2,2 {timing} --sign 1-2:1 --sign 2-3:2 4 0 4")
      == refused("--sign 1-2:1 and --sign 2-3:2 share floor 2")
    expect run_command("--cars 2,2 {timing} --sign {each("1:", "-1", "1,2", "x")} 4 4")
      == refused("--sign must be floors with or without cars, as in 2-4:1,3 or 7:2 or 7-9 or 7")
  })
}

test "a number of any length in a sign gets a plan or is refused" with scenarios {
  number = "1{"0".repeat(each(0..=20))}"
  sign = each("{number}", "1-{number}", "{number}-1", "1:{number}")
  with_tool(() => {
    run = run_command("--cars 2,2 {timing} --sign {sign} 4 4")
    if number == "1" {
      expect (run.exit_code, run.stderr) == (0, "")
    } else {
      expect (run.exit_code, run.stdout) == (2, "") and run.stderr.contains("--sign")
    }
  })
}
