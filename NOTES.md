# Notes

## Open questions
None.

## Rules that must always hold
1. Every occupied floor is served by at least one car.
2. Every running car gets exactly one sign, for a run of neighboring floors.
3. Several riders going to one floor cause exactly one stop.
4. The odds are exact, and add up to exactly 1. Nothing is rounded until it's printed.
5. No other division among the running cars that keeps the manager's fixed signs, if there are any,
   clears its slowest zone sooner than the recommended one does.
6. Nobody is left in the lobby: a zone's trips have a seat for everyone who works there.
7. Populations with anything else among them never get a plan.
8. Wherever an unbroken run of populations stands among the options, the output is the same, apart
   from the refusal in rule 14.
9. Every fixed sign is in the plan, with exactly its occupied floors, and exactly its running cars
   if it names any cars.
10. Giving the printed signs and their cars back with `--sign`, and the same `--out`, gives the same
    tables.
11. A car that's out carries nobody.
12. Every car number that's printed, in a plan or a refusal, is that car's place in `--cars`.
13. With no `--sign`, `--out` gives the zones, times and odds that leaving those cars out of
    `--cars` would.
14. A number that could be one more car of the list just before it is never read as a floor.

## Other rules
The examples here use README.md's times.
- A zone's expected clearing time counts whole, full trips, back to back and each of its expected
  length, until everyone has had a seat and the last car is back. The owner prefers that exact
  figure to the few percent that counting luck and a lighter last load might gain.
  - A last, partly filled trip is timed as a full one. One car of 20 is given 120 seconds for 21
    people on floor 1, though it needs 82.
  - Where cars share a zone, its time is the latest of their expected finishes, and not the
    expectation of the latest.
  - So other signs can be up to about 5% quicker on a real morning. Four cars of 20, with
    populations `70 87 72 50 47 91 27 53 51 37`, are told to share floors 6-10 between two cars.
    With luck and a lighter last load simulated, that averages 14m 37s, while splitting them into
    6-7 and 8-10 averages 13m 57s.
- Riders pick independently, even in a zone of very few people. With ten people on floor 1 and one
  on floor 40, two cars of ten are expected to clear both in 141 seconds, though a trip to floor 40
  takes 196.
- A quick car isn't held back because a slower one could do it all. With 20 people on one floor and
  cars of 1 and 20, the small car makes two trips while the large one makes its one, though nobody
  is left for the second.
- `--cars` has one to four cars, counting any that are out.
- A car holds at most 500 riders.
- If divisions tie, the quicker second-slowest zone wins, and so on, and then the fewer zones. A
  fixed sign counts like any other zone, so the rest is still divided well when it's the slowest.
- Cars are numbered in the order of `--cars`. Of two equal cars in different zones, the first gets
  the lower one, unless a `--sign` names either of them.
- A sign runs from its zone's lowest occupied floor to its highest, so an empty floor between two
  zones is on no sign.
- A car isn't needed if everyone has a seat before its first trip would end. It still gets a sign,
  and shows 0 trips.
- Printed times and percentages are rounded to the nearest, and a half goes up. A chance that would
  round to nothing or to a certainty shows as `<0.1` or `>99.9`.
- A building with nobody in it is refused, and so are three times that are all 0. No time or
  population, nor the total population, may be above 2^56.
- `--cars`, `--out` or a time that's given twice is refused.
- A missed comma is judged by the first population's value, so `+1` and `01` count as 1, and it's
  caught after `--out=3` as after `--out 3`. It's refused before anything that `--out` or a `--sign`
  names is checked.
- `--out` has only digits and commas. It's refused if it names a car that doesn't exist, or names
  one twice. It's refused with "too few cars" if it names every car, or every car of some `--sign`.
- A `--sign` has only digits, `-`, `:` and commas. So cars that are printed as `1, 2` are given back
  as `1,2`.
- A `--sign` is refused if its floors run backwards, include floor 0 or one above the last
  population, or are all empty. So are two that share a floor, even an empty one, and a car that
  doesn't exist or is named twice, even one that's out. A refusal quotes a sign with all its cars.
- Sound signs are refused with "too few cars" unless there's an unnamed running car for each sign
  without cars, and for each stretch of other occupied floors below, between or above the signs.
  That refusal names `--out` too if a car that no sign names is out. They're refused with "no
  floors", and the number of each such car, if they leave a running car nothing to serve.
- With a `--sign`, the verdict always gives the time with no signs. Its second line compares exact
  times, so the best signs can be called quicker and still round to the same second.
