# Notes

## Open questions
None.

## Rules that must always hold
1. Every occupied floor is served by at least one car.
2. Every running car gets exactly one sign, for a run of neighboring floors.
3. Several riders going to one floor cause exactly one stop.
4. The odds are exact, and add up to exactly 1. Nothing is rounded until it's printed.
5. No other division among the running cars that keeps the manager's fixed signs, if there are any,
   clears its slowest zone sooner than the recommended one does, by the times that README.md
   defines.
6. A zone's trips carry exactly the people who work there, and no car waits in the lobby while any
   of them do.
7. Populations with anything else among them never get a plan.
8. Wherever an unbroken run of populations stands among the options, the output is the same, apart
   from the refusal in rule 14.
9. Every fixed sign is in the plan, with exactly its occupied floors, and exactly its running cars
   if it names any cars.
10. Giving the printed signs and their cars back with `--sign`, and the same `--out`, gives the same
    tables.
11. A car that's out carries nobody.
12. Every car number that's printed, in a plan or a refusal, is that car's place in `--cars`.
13. With no `--sign`, `--out` gives the zones, times and odds that leaving those cars out of
    `--cars` would.
14. A number that could be one more car of the list just before it is never read as a floor.

## Other rules
The examples here use README.md's times.
- Luck isn't counted. Each trip takes its expected time for the riders that it carries, so a zone's
  time is the latest of its cars' expected finishes, and not the expectation of the latest. A real
  morning can be longer or shorter, and other signs can be quicker on it, by no stated limit.
- Riders pick independently, even in a zone of very few people. With ten people on floor 1 and one
  on floor 40, two cars of ten are expected to clear both in 141 seconds, though taking that one
  person up alone takes 178.
- `--cars` has one to four cars, counting any that are out.
- A car holds at most 500 riders.
- If divisions tie, the quicker second-slowest zone wins, and so on, and then the fewer zones. A
  fixed sign counts like any other zone, so the rest is still divided well when it's the slowest.
- Cars are numbered in the order of `--cars`. Of two equal cars in different zones, the first gets
  the lower one, unless a `--sign` names either of them.
- A sign runs from its zone's lowest occupied floor to its highest, so an empty floor between two
  zones is on no sign.
- A car that nobody is left for still gets a sign, and its averages and odds are still printed.
- Printed times and percentages are rounded to the nearest, and a half goes up. A chance that would
  round to nothing or to a certainty shows as `<0.1` or `>99.9`.
- A building with nobody in it is refused, and so are three times that are all 0. No time or
  population, nor the total population, may be above 2^56.
- `--cars`, `--out` or a time that's given twice is refused.
- A missed comma is judged by the first population's value, so `+1` and `01` count as 1, and it's
  caught after `--out=3` as after `--out 3`. It's refused before anything that `--out` or a `--sign`
  names is checked.
- `--out` has only digits and commas. It's refused if it names a car that doesn't exist, or names
  one twice. It's refused with "too few cars" if it names every car, or every car of some `--sign`.
- A `--sign` has only digits, `-`, `:` and commas. So cars that are printed as `1, 2` are given back
  as `1,2`.
- A `--sign` is refused if its floors run backwards, include floor 0 or one above the last
  population, or are all empty. So are two that share a floor, even an empty one, and a car that
  doesn't exist or is named twice, even one that's out. A refusal quotes a sign with all its cars.
- Sound signs are refused with "too few cars" unless there's an unnamed running car for each sign
  without cars, and for each stretch of other occupied floors below, between or above the signs.
  That refusal names `--out` too if a car that no sign names is out. They're refused with "no
  floors", and the number of each such car, if they leave a running car nothing to serve.
- With a `--sign`, the verdict always gives the time with no signs. Its second line compares exact
  times, so the best signs can be called quicker and still round to the same second.
