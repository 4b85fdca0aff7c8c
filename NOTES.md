# Notes

## Open questions
- **What is a zone's "expected clearing time"?** SPEC.md doesn't define it. Here each car makes
  whole round trips, back to back, and each takes that car's expected time for a full load. The zone
  is clear when the trips have had a seat for everyone and the last car is back in the lobby. The
  textbook's steady rate (people divided by seats a second) was turned down, since it clears a zone
  of a few people in a fraction of one trip. Three things follow:
  - A last, partly filled trip is timed as a full one. One car of 20 is given 120 seconds for 21
    people on floor 1, though it needs 82. (The examples here use README.md's times.)
  - The figure doesn't count luck among cars that share a zone: it's the latest of their expected
    finishes, and not the expectation of the latest.
  - So other signs can be a little quicker on a real morning. Four cars of 20, with populations
    `70 87 72 50 47 91 27 53 51 37`, are told to share floors 6-10 between two cars. With luck and
    a lighter last load simulated, that averages 14m 37s, while splitting them into 6-7 and 8-10
    averages 13m 57s. About one ordinary building in ten was like that, by up to 5%. Counting them
    would mean following the odds from trip to trip, which is slower, or giving up exactness.
- **Is independence right for a zone of very few people?** SPEC.md assumes it, so a load may hold
  one person twice and miss another. With ten people on floor 1 and one on floor 40, two cars of ten
  are expected to clear both in 141 seconds, though a trip to floor 40 takes 196. The program
  follows the spec. The gap fades when each floor has a few loads of people.
- **When is a car not needed?** Here it's when everyone has a seat before its first trip would end.
  A quick car isn't held back just because a slower one could do it all in the same time. With 20
  people on one floor and cars of 1 and 20, the small car makes two trips while the large one makes
  its one, though nobody is left for the second. That changes the Trips column, and no sign or time.
- **Are there always four cars?** One to four are accepted, so that a morning with a car out of
  service can be planned.
- **Is 500 riders enough for a car?** SPEC.md sets no limit, but the work grows so steeply with
  capacity that a missed comma, as in `--cars 12121616`, would never finish. So more is refused.

## Rules that must always hold
1. Every occupied floor is served by at least one car.
2. Every car gets exactly one sign, for a run of neighboring floors.
3. Several riders going to one floor cause exactly one stop.
4. The odds are exact, and add up to exactly 1. Nothing is rounded until it's printed.
5. No other division clears its slowest zone sooner than the recommended one does.
6. Nobody is left in the lobby: a zone's trips have a seat for everyone who works there.
7. Populations with anything else among them never get a plan.
8. Wherever an unbroken run of populations stands among the options, the output is the same.

## Other rules
- If divisions tie, the quicker second-slowest zone wins, and so on, and then the fewer zones.
- Cars are numbered in the order of `--cars`. Of two equal cars in different zones, the first gets
  the lower one.
- A sign runs from its zone's lowest occupied floor to its highest, so an empty floor between two
  zones is on no sign.
- A car that isn't needed still gets a sign, and shows 0 trips.
- Printed times and percentages are rounded to the nearest, and a half goes up. A chance that would
  round to nothing or to a certainty shows as `<0.1` or `>99.9`.
- A building with nobody in it is refused, and so are three times that are all 0. No car may hold
  more than 500, and no other number, nor the total population, may be above 2^56.
- `--cars` or a time that's given twice is refused.
