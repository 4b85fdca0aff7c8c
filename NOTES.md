# Notes

## Rules that must always hold
1. Every occupied floor is served by at least one car.
2. Every running car gets exactly one sign, for a run of neighboring floors. A car that's out
   carries nobody.
3. Several riders going to one floor cause exactly one stop.
4. The odds are exact, and add up to exactly 1. Nothing is rounded until it's printed.
5. A zone's trips carry exactly the people who work there, and no car waits in the lobby while any
   of them do.
6. Every fixed sign is in the plan, with exactly its occupied floors, and exactly its running cars
   if it names any cars.
7. No other division among the running cars that keeps the fixed signs clears its slowest zone
   sooner than the recommended one does, by the times that README.md defines.
8. Giving the printed signs and their cars back with `--sign`, and the same `--out`, gives the same
   tables.
9. Every car number that's printed, in a plan or a refusal, is that car's place in `--cars`. Apart
   from those numbers, `--out` with no `--sign` gives what leaving those cars out of `--cars` would.
10. Populations get a plan only if nothing else is among them, and the first couldn't be one more
    car of a list just before it. Otherwise, where they stand makes no difference to the output.

## Other rules

### The plan
- If divisions tie, the quicker second-slowest zone wins, and so on, and then the fewer zones. A
  fixed sign counts like any other zone, so the rest is still divided well when it's the slowest.
- Of two equal cars in different zones, the first gets the lower one, unless a `--sign` names either
  of them.
- Riders pick independently even in a zone of very few people. With README.md's times, ten people on
  floor 1 and one on floor 40, two cars of ten are expected to clear both in 141 seconds, though
  taking that one person up alone takes 178.

### What's printed
- A sign runs from its zone's lowest occupied floor to its highest, so an empty floor between two
  zones is on no sign.
- Times and percentages are rounded to the nearest, and a half goes up. A chance that would round to
  nothing or to a certainty shows as `<0.1` or `>99.9`.
- With a `--sign`, the verdict always gives the time with no signs. Its second line compares exact
  times, so the best signs can be called quicker and still round to the same second.

### What's refused
- `--cars` has one to four cars, counting any that are out.
- A building with nobody in it is refused, and so are three times that are all 0. No time or
  population, nor the total population, may be above 2^56.
- `--cars` or a time that's given twice is refused.
- A capacity in `--cars` may have spaces around it, or a `+`. But `--out` has only digits and
  commas, and a `--sign` only those, `-` and `:`. So cars that are printed as `1, 2` are given back
  as `1,2`.
- A missed comma is judged by the first population's value, so `+1` and `01` count as 1, and it's
  caught after `--out=3` as after `--out 3`. It's refused before anything that `--out` or a `--sign`
  names is checked.
- A `--sign` is refused if its floors run backwards, include floor 0 or one above the last
  population, or are all empty. So are two that share a floor, even an empty one, and a car that
  doesn't exist or is named twice, even one that's out. A refusal quotes a sign with all its cars.
- An `--out` that names every car, or every car of some `--sign`, is refused with "too few cars". So
  are sound signs, unless there's an unnamed running car for each sign without cars, and for each
  stretch of other occupied floors below, between or above the signs. That refusal names `--out` too
  if a car that no sign names is out.
- Signs that leave a running car nothing to serve are refused with "no floors", and the number of
  each such car.
