// --out: the plan for the running cars, alone and with --sign, and what's refused.
import server/scenarios { CommandResult, run_command }
import ../main { offices, refused, timing, with_tool }

test "the other cars keep their numbers when one is out" with scenarios {
  expected = """
    Sign          Cars  People  Clear in
    Floors 2-5    3        235   22m 40s
    Floors 6-9    4        195   21m 03s
    Floors 10-12  1        120   17m 10s

    The last car is back in 22m 40s. With no signs it would take 30m 32s.

    Car  Sign          Capacity  Trips  Avg stops  Avg highest  Avg round trip
    3    Floors 2-5          16     15        3.9          5.0           91.4s
    4    Floors 6-9          16     13        3.0          9.0           99.9s
    1    Floors 10-12        12     10        2.9         11.9          103.0s

    Floors 2-5, car 3: odds for 16 riders, in percent
    Highest \\ stops     1     2    3     4   Any
                  2  <0.1     -    -     -  <0.1
                  3  <0.1  <0.1    -     -  <0.1
                  4  <0.1  <0.1  0.1     -   0.1
                  5  <0.1  <0.1  7.3  92.6  99.9
                Any  <0.1  <0.1  7.4  92.6   100

    Floors 6-9, car 4: odds for 16 riders, in percent
    Highest \\ stops     1    2     3   Any
                  6  <0.1    -     -  <0.1
                  7  <0.1  0.1     -   0.1
                  9  <0.1  1.5  98.4  99.9
                Any  <0.1  1.6  98.4   100

    Floors 10-12, car 1: odds for 12 riders, in percent
    Highest \\ stops     1    2     3   Any
                 10   0.1    -     -   0.1
                 11  <0.1  6.0     -   6.0
                 12  <0.1  3.1  90.8  93.9
                Any   0.1  9.1  90.8   100

    """
  with_tool(() => {
    expect run_command("--cars 12,12,16,16 {timing} --out 2 {offices}")
      == CommandResult { stdout: expected }
  })
}

test "two cars may be out, named in any order" with scenarios {
  expected = """
    Sign     Cars  People  Clear in
    Floor 1  4         30    6m 00s
    Floor 3  2         50    9m 36s

    The last car is back in 9m 36s. With no signs it would take 10m 15s.

    Car  Sign     Capacity  Trips  Avg stops  Avg highest  Avg round trip
    4    Floor 1         2     15        1.0          1.0           24.0s
    2    Floor 3         3     17        1.0          3.0           34.0s

    Floor 1, car 4: odds for 2 riders
    Highest  Stops  Chance
          1      1  1

    Floor 3, car 2: odds for 3 riders
    Highest  Stops  Chance
          3      1  1

    """
  with_tool(() => {
    expect run_command("--cars 2,3,4,2 {timing} --exact --out 3,1 30 0 50")
      == CommandResult { stdout: expected }
  })
}

test "a car that's out is struck from its sign, and isn't replaced" with scenarios {
  expected = """
    Sign         Cars  People  Clear in
    Floors 2-6   1        315   40m 58s
    Floors 7-12  3, 4     235   16m 24s

    The last car is back in 40m 58s. With no signs it would take 30m 32s.
    The best signs would take 22m 40s.

    Car  Sign         Capacity  Trips  Avg stops  Avg highest  Avg round trip
    1    Floors 2-6         12     27        4.6          6.0           92.4s
    3    Floors 7-12        16      8        4.7         11.8          124.7s
    4    Floors 7-12        16      7        4.7         11.8          124.7s

    Floors 2-6, car 1: odds for 12 riders, in percent
    Highest \\ stops     1     2     3     4     5   Any
                  2  <0.1     -     -     -     -  <0.1
                  3  <0.1  <0.1     -     -     -  <0.1
                  4  <0.1  <0.1  <0.1     -     -  <0.1
                  5  <0.1  <0.1   0.5   2.4     -   3.0
                  6  <0.1  <0.1   3.2  33.4  60.4  97.0
                Any  <0.1   0.1   3.7  35.9  60.4   100

    Floors 7-12, cars 3, 4: odds for 16 riders, in percent
    Highest \\ stops     1     2    3     4     5   Any
                  7  <0.1     -    -     -     -  <0.1
                  9  <0.1  <0.1    -     -     -  <0.1
                 10  <0.1  <0.1  1.4     -     -   1.4
                 11  <0.1  <0.1  0.4  14.7     -  15.1
                 12  <0.1  <0.1  0.2  13.2  70.0  83.5
                Any  <0.1  <0.1  2.0  27.9  70.0   100

    """
  with_tool(() => {
    expect run_command(
      "--cars 12,12,16,16 {timing} --out 2 --sign 2-6:1,2 --sign 7-12:3,4 {offices}"
    ) == CommandResult { stdout: expected }
  })
}

test "a sign without cars has them chosen from those that run" with scenarios {
  expected = """
    Sign          Cars  People  Clear in
    Floors 2-5    3        235   22m 40s
    Floors 6-10   4        260   30m 59s
    Floors 11-12  2         55    7m 50s

    The last car is back in 30m 59s. With no signs it would take 30m 32s.
    The best signs would take 22m 40s.

    Car  Sign          Capacity  Trips  Avg stops  Avg highest  Avg round trip
    3    Floors 2-5          16     15        3.9          5.0           91.4s
    4    Floors 6-10         16     17        3.9         10.0          111.4s
    2    Floors 11-12        12      5        2.0         12.0           96.0s

    Floors 2-5, car 3: odds for 16 riders, in percent
    Highest \\ stops     1     2    3     4   Any
                  2  <0.1     -    -     -  <0.1
                  3  <0.1  <0.1    -     -  <0.1
                  4  <0.1  <0.1  0.1     -   0.1
                  5  <0.1  <0.1  7.3  92.6  99.9
                Any  <0.1  <0.1  7.4  92.6   100

    Floors 6-10, car 4: odds for 16 riders, in percent
    Highest \\ stops     1     2    3     4   Any
                  6  <0.1     -    -     -  <0.1
                  7  <0.1  <0.1    -     -  <0.1
                  9  <0.1  <0.1  1.0     -   1.0
                 10  <0.1  <0.1  5.7  93.3  99.0
                Any  <0.1  <0.1  6.7  93.3   100

    Floors 11-12, car 2: odds for 12 riders, in percent
    Highest \\ stops     1     2   Any
                 11   0.1     -   0.1
                 12  <0.1  99.9  99.9
                Any   0.1  99.9   100

    """
  with_tool(() => {
    expect run_command("--cars 12,12,16,16 {timing} --out 1 --sign 11-12 {offices}")
      == CommandResult { stdout: expected }
  })
}

test "a sign keeps its car when another is out" with scenarios {
  expected = """
    Sign     Cars  People  Clear in
    Floor 1  2          3    0m 26s
    Floor 2  1          9    1m 30s

    The last car is back in 1m 30s. With no signs it would take 1m 15s.
    The best signs would take 1m 15s.

    Car  Sign     Capacity  Trips  Avg stops  Avg highest  Avg round trip
    2    Floor 1         4      1        1.0          1.0           28.0s
    1    Floor 2         4      3        1.0          2.0           32.0s

    Floor 1, car 2: odds for 4 riders
    Highest  Stops  Chance
          1      1  1

    Floor 2, car 1: odds for 4 riders
    Highest  Stops  Chance
          2      1  1

    """
  with_tool(() => {
    expect run_command("--cars 4,4,6 {timing} --exact --out 3 --sign 1:2 -- 3 9")
      == CommandResult { stdout: expected }
  })
}

test "a car that's out needs no floors" with scenarios {
  expected = """
    Sign        Cars     People  Clear in
    Floors 1-3  1, 3, 4      60    3m 25s

    The last car is back in 3m 25s. With no signs it would take 3m 25s.
    The best signs would take 2m 58s.

    Car  Sign        Capacity  Trips  Avg stops  Avg highest  Avg round trip
    1    Floors 1-3         4      4        2.3          2.5           44.1s
    3    Floors 1-3         6      4        2.6          2.7           51.1s
    4    Floors 1-3         6      4        2.6          2.7           51.1s

    Floors 1-3, car 1: odds for 4 riders, in percent
    Highest \\ stops    1     2     3   Any
                  1  1.2     -     -   1.2
                  2  6.3  40.7     -  47.0
                  3  0.1  18.4  33.3  51.8
                Any  7.6  59.1  33.3   100

    Floors 1-3, cars 3, 4: odds for 6 riders, in percent
    Highest \\ stops     1     2     3   Any
                  1   0.1     -     -   0.1
                  2   1.6  31.8     -  33.4
                  3  <0.1   8.6  57.9  66.5
                Any   1.7  40.4  57.9   100

    """
  with_tool(() => {
    expect run_command("--cars 4,4,6,6 {timing} --out 2 --sign 1-3:1,3,4 20 30 10")
      == CommandResult { stdout: expected }
  })
}

test "an --out that makes no sense is refused" with scenarios {
  with_tool(() => {
    expect run_command("--cars 4,4,6 {timing} --out 4 20 30 10")
      == refused("--out names car 4, which doesn't exist")
    expect run_command("--cars 4,4,6,6 {timing} --out 2,2 20 30 10")
      == refused("--out names car 2 twice")
    expect run_command("--cars 4,4,6 {timing} --out 1 --out {each(1, 2)} 20")
      == refused("--out was given twice")
    for value in ["", "x", "1,", "-1", "1-2", "9".repeat(20)] {
      expect run_command("--cars 4,4,6 {timing} --out={value} 20")
        == refused("--out must be car numbers joined by commas, as in 2 or 3,1")
    }
  })
}

test "an --out that would leave some floors with no car is refused" with scenarios {
  with_tool(() => {
    expect run_command("--cars 4,4 {timing} --out 2,1 {each("", "--sign 1", "--sign 1:1")} 20")
      == refused("too few cars: --out leaves none running")
    expect run_command("--cars 12,12,16,16 {timing} --sign 11-12:1 --out 1 {offices}")
      == refused("too few cars: --out leaves none for --sign 11-12:1")
    expect run_command("--cars 4,4,4 {timing} --sign 2:1 --out 3 20 30 10")
      == refused("too few cars: what's left needs 2 cars, and --sign and --out leave 1")
  })
}

test "too few cars names --out when it takes the car that the signs leave" with scenarios {
  usual = "--cars 12,12,16,16 {timing} --sign 2-6:1,2 --sign 11-12:3"
  with_tool(() => {
    expect run_command("{usual} {offices}").exit_code == 0
    expect run_command("{usual} --out 4 {offices}")
      == refused("too few cars: what's left needs 1 car, and --sign and --out leave 0")
  })
}

test "a refusal knows the running cars by their places in --cars" with scenarios {
  with_tool(() => {
    expect run_command("--cars 4,4,6,6 {timing} --out 1 --sign 1-3:2,3 20 30 10")
      == refused("--sign leaves no floors for car 4")
  })
}
