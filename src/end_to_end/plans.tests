// Whole reports, written out: the signs, the verdict, the odds, and a lighter last load.
import server/scenarios { CommandResult, run_command }
import ../main { timing, with_tool }

test "four cars get their signs" with scenarios {
  expected = """
    Sign          Cars  People  Clear in
    Floors 2-4    1        155   15m 30s
    Floors 5-6    3        160   13m 20s
    Floors 7-9    2        115   13m 50s
    Floors 10-12  4        120   14m 35s

    The last car is back in 15m 30s. With no signs it would take 24m 07s.

    Car  Sign          Capacity  Trips  Avg stops  Avg highest  Avg round trip
    1    Floors 2-4          12     13        3.0          4.0           71.7s
    3    Floors 5-6          16     10        2.0          6.0           80.0s
    2    Floors 7-9          12     10        2.0          9.0           84.0s
    4    Floors 10-12        16      8        3.0         12.0          111.6s

    Floors 2-4, car 1: odds for 12 riders, in percent
    Highest \\ stops     1    2     3   Any
                  2  <0.1    -     -  <0.1
                  3  <0.1  0.3     -   0.3
                  4  <0.1  3.3  96.4  99.7
                Any  <0.1  3.6  96.4   100

    Floors 5-6, car 3: odds for 16 riders, in percent
    Highest \\ stops     1      2    Any
                  5  <0.1      -   <0.1
                  6  <0.1  >99.9  >99.9
                Any  <0.1  >99.9    100

    Floors 7-9, car 2: odds for 12 riders, in percent
    Highest \\ stops     1     2    Any
                  7  <0.1     -   <0.1
                  9   0.3  99.7  >99.9
                Any   0.3  99.7    100

    Floors 10-12, car 4: odds for 16 riders, in percent
    Highest \\ stops     1    2     3   Any
                 10  <0.1    -     -  <0.1
                 11  <0.1  2.4     -   2.4
                 12  <0.1  1.0  96.6  97.6
                Any  <0.1  3.4  96.6   100

    """
  with_tool(() => {
    expect run_command("--cars 12,12,16,16 {timing} 0 40 55 60 80 80 45 0 70 65 30 25")
      == CommandResult { stdout: expected }
  })
}

test "cars share a sign when there's one floor" with scenarios {
  expected = """
    Sign     Cars  People  Clear in
    Floor 2  1, 2      25    1m 18s

    The last car is back in 1m 18s. No split of the floors is quicker.

    Car  Sign     Capacity  Trips  Avg stops  Avg highest  Avg round trip
    1    Floor 2        10      2        1.0          2.0           44.0s
    2    Floor 2         5      2        1.0          2.0           34.0s

    Floor 2, car 1: odds for 10 riders, in percent
    Highest \\ stops    1  Any
                  2  100  100
                Any  100  100

    Floor 2, car 2: odds for 5 riders, in percent
    Highest \\ stops    1  Any
                  2  100  100
                Any  100  100

    """
  with_tool(() => {
    expect run_command("--cars 10,5 {timing} 0 25 0") == CommandResult { stdout: expected }
  })
}

// Everyone has left the lobby after 18 seconds.
test "the verdict says that its time is when the last car is back" with scenarios {
  expected = """
    Sign      Cars  People  Clear in
    Floor 10  1         10    1m 16s

    The last car is back in 1m 16s. No split of the floors is quicker.

    Car  Sign      Capacity  Trips  Avg stops  Avg highest  Avg round trip
    1    Floor 10        10      1        1.0         10.0           76.0s

    Floor 10, car 1: odds for 10 riders, in percent
    Highest \\ stops    1  Any
                 10  100  100
                Any  100  100

    """
  with_tool(() => {
    expect run_command("--cars 10 {timing} 0 0 0 0 0 0 0 0 0 10")
      == CommandResult { stdout: expected }
  })
}

test "--exact lists fractions" with scenarios {
  expected = """
    Floors 1-3, car 1: odds for 2 riders
    Highest  Stops  Chance
          1      1  1/16
          3      1  9/16
          3      2  3/8

    """
  with_tool(() => {
    expect run_command("--exact --cars 2 {timing} 1 0 3").stdout.ends_with(expected)
  })
}

test "cars of one size under one sign share their odds" with scenarios {
  with_tool(() => {
    lines = run_command("--cars 10,1,10 {timing} 0 25").stdout.lines()
    expect lines.filter(line => line.contains("odds")) == [
      "Floor 2, cars 1, 3: odds for 10 riders, in percent",
      "Floor 2, car 2: odds for 1 rider, in percent",
    ]
  })
}

test "a last load of one is timed for one" with scenarios {
  expected = """
    Sign     Cars  People  Clear in
    Floor 1  1         21    1m 22s

    The last car is back in 1m 22s. No split of the floors is quicker.

    Car  Sign     Capacity  Trips  Avg stops  Avg highest  Avg round trip
    1    Floor 1        20      2        1.0          1.0           60.0s

    Floor 1, car 1: odds for 20 riders, in percent
    Highest \\ stops    1  Any
                  1  100  100
                Any  100  100

    """
  with_tool(() => {
    expect run_command("--cars 20 {timing} 21") == CommandResult { stdout: expected }
  })
}

test "signs aren't passed over for a last load that's nearly empty" with scenarios {
  expected = """
    Sign        Cars  People  Clear in
    Floors 1-3  1         61    4m 38s
    Floors 4-6  2, 3     109    4m 48s
    Floors 7-8  4         48    4m 24s

    The last car is back in 4m 48s. With no signs it would take 6m 53s.

    Car  Sign        Capacity  Trips  Avg stops  Avg highest  Avg round trip
    1    Floors 1-3        20      4        3.0          3.0           84.0s
    2    Floors 4-6        20      3        3.0          6.0           96.0s
    3    Floors 4-6        20      3        3.0          6.0           96.0s
    4    Floors 7-8        20      3        2.0          8.0           96.0s

    Floors 1-3, car 1: odds for 20 riders, in percent
    Highest \\ stops     1     2     3    Any
                  1  <0.1     -     -   <0.1
                  2  <0.1  <0.1     -   <0.1
                  3  <0.1   0.4  99.6  >99.9
                Any  <0.1   0.4  99.6    100

    Floors 4-6, cars 2, 3: odds for 20 riders, in percent
    Highest \\ stops     1     2     3    Any
                  4  <0.1     -     -   <0.1
                  5  <0.1  <0.1     -   <0.1
                  6  <0.1   0.1  99.9  >99.9
                Any  <0.1   0.1  99.9    100

    Floors 7-8, car 4: odds for 20 riders, in percent
    Highest \\ stops     1      2    Any
                  7  <0.1      -   <0.1
                  8  <0.1  >99.9  >99.9
                Any  <0.1  >99.9    100

    """
  with_tool(() => {
    expect run_command("--cars 20,20,20,20 {timing} 26 15 20 37 36 36 25 23")
      == CommandResult { stdout: expected }
  })
}

test "signs aren't promised a gain that only full loads would give" with scenarios {
  expected = """
    Sign        Cars  People  Clear in
    Floor 1     1, 3      90    2m 36s
    Floors 2-3  2, 4     107    3m 45s

    The last car is back in 3m 45s. With no signs it would take 3m 45s.

    Car  Sign        Capacity  Trips  Avg stops  Avg highest  Avg round trip
    1    Floor 1           16      3        1.0          1.0           52.0s
    3    Floor 1           16      3        1.0          1.0           52.0s
    2    Floors 2-3        26      3        2.0          3.0           88.0s
    4    Floors 2-3        16      3        2.0          3.0           67.9s

    Floor 1, cars 1, 3: odds for 16 riders, in percent
    Highest \\ stops    1  Any
                  1  100  100
                Any  100  100

    Floors 2-3, car 2: odds for 26 riders, in percent
    Highest \\ stops     1      2    Any
                  2  <0.1      -   <0.1
                  3  <0.1  >99.9  >99.9
                Any  <0.1  >99.9    100

    Floors 2-3, car 4: odds for 16 riders, in percent
    Highest \\ stops     1     2   Any
                  2   0.8     -   0.8
                  3  <0.1  99.2  99.2
                Any   0.8  99.2   100

    """
  with_tool(() => {
    expect run_command("--cars 16,26,16,16 {timing} 90 79 28") == CommandResult { stdout: expected }
  })
}

test "the largest car loads first, and is timed for the riders that it gets" with scenarios {
  expected = """
    Sign        Cars        People  Clear in
    Floors 1-2  1, 2, 3, 4      20    1m 08s

    The last car is back in 1m 08s. With no signs it would take 1m 08s.
    The best signs would take 0m 36s.

    Car  Sign        Capacity  Trips  Avg stops  Avg highest  Avg round trip
    1    Floors 1-2         8      0        1.3          1.3           40.0s
    2    Floors 1-2         8      0        1.3          1.3           40.0s
    3    Floors 1-2        26      1        1.7          1.7           80.8s
    4    Floors 1-2         8      0        1.3          1.3           40.0s

    Floors 1-2, cars 1, 2, 4: odds for 8 riders, in percent
    Highest \\ stops     1     2   Any
                  1  66.3     -  66.3
                  2  <0.1  33.7  33.7
                Any  66.3  33.7   100

    Floors 1-2, car 3: odds for 26 riders, in percent
    Highest \\ stops     1     2   Any
                  1  26.4     -  26.4
                  2  <0.1  73.6  73.6
                Any  26.4  73.6   100

    """
  with_tool(() => {
    expect run_command("--cars 8,8,26,8 {timing} --sign 1-2 19 1")
      == CommandResult { stdout: expected }
  })
}
