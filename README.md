# Morning Elevator Stops

Divides a building's floors among its four elevators so that the morning crowd clears soonest, and
prints the signs. For each car it also gives the exact joint odds of how many stops a full load
makes and how high it goes.

## Running it
Build it with `stet build`, which writes tmp/main. Give it the cars' capacities, three times in
whole seconds, and the population of floors 1, 2, 3 and so on. The lobby is floor 0. Put commas
between the capacities.

    $ tmp/main --cars 12,12,16,16 --travel 2 --doors 8 --boarding 1  0 40 55 60 80 80 45 0 70 65 30 25
    Sign          Cars  People  Clear in
    Floors 2-4    1        155   15m 30s
    Floors 5-6    3        160   13m 20s
    Floors 7-9    2        115   13m 50s
    Floors 10-12  4        120   14m 35s

    The last car is back in 15m 30s. With no signs it would take 24m 07s.

    Car  Sign          Capacity  Trips  Avg stops  Avg highest  Avg round trip
    1    Floors 2-4          12     13        3.0          4.0           71.7s
    ...

    Floors 2-4, car 1: odds for 12 riders, in percent
    Highest \ stops     1    2     3   Any
                  2  <0.1    -     -  <0.1
                  3  <0.1  0.3     -   0.3
                  4  <0.1  3.3  96.4  99.7
                Any  <0.1  3.6  96.4   100
    ...

"Clear in" is when a zone's last car is back in the lobby, and the sentence below it gives the
latest of those. The last riders have left the lobby up to a round trip earlier. "Trips" counts the
loads that a car takes, and is 0 if nobody is left for it. The averages and odds are those of a full
car, even if its last load is lighter.

A `-` can't happen. `--exact` prints the odds as fractions, and a single car gives the odds for the
whole building:

    $ tmp/main --exact --cars 2 --travel 2 --doors 8 --boarding 1  1 0 3
    ...
    Highest  Stops  Chance
          1      1  1/16
          3      1  9/16
          3      2  3/8

The populations must stand together in one unbroken run, before, after or between the options. If
anything comes between two of them, even `--exact` or `--`, they're refused.

They may stand anywhere, with one exception. If they come straight after a list of cars, and the
first could be one more of that list, you're asked whether a comma is missing:

| Straight after | A first population is refused if it's | As in |
|-|-|-|
| `--out`, or a `--sign` that names cars | from 1 to the number of cars in `--cars` | `--out 3 1 40 55` |
| a `--cars` of fewer than four | from 1 to 500 | `--cars 12 16 40 55` |

If it really is floor 1's population, put the populations last with `--` before them, as in
`--out 3 -- 1 40 55`.

Any other stray number that's right next to the populations can't be told from a floor, and is read
as one with no warning:
- one after a time, as in `--travel 2 8 40 55`, or after `--exact` or `--`
- one after a `--sign` with no cars, as when the `-` or `:` is missed in `--sign 2 6 40 55`
- a fifth capacity, a capacity above 500, or the number of a car that doesn't exist
- one that starts the command, or is among the populations or just after them, as in
  `40 55 12 --cars 12,16`

It exits with 2 for a mistake in the arguments. With cars of about 25, 163 floors take one to three
seconds, and 600 take about two minutes and 500 MB. A car may hold up to 500, but the time grows
steeply with capacity: cars of 500 take a few seconds for 20 floors, and minutes for 163.

## Fixing some signs
`--sign` fixes one zone, and the other floors and cars are planned around it. Give it once for each
sign, in any order. Cars are numbered from 1, in the order of `--cars`.

| Option | What it fixes |
|-|-|
| `--sign 2-4:1,3` | Floors 2 to 4 are one zone, served by cars 1 and 3 and no others. |
| `--sign 7:2` | Floor 7 is a zone by itself, served by car 2. |
| `--sign 7-9` or `--sign 7` | Those floors are one zone, and the program chooses its cars. |

Here a tenant on floors 11 and 12 has been promised car 1:

    $ tmp/main --cars 12,12,16,16 --travel 2 --doors 8 --boarding 1 --sign 11-12:1 \
        0 40 55 60 80 80 45 0 70 65 30 25
    Sign          Cars  People  Clear in
    Floors 2-4    2        155   15m 30s
    Floors 5-7    3        205   19m 47s
    Floors 9-10   4        135   14m 06s
    Floors 11-12  1         55    7m 50s

    The last car is back in 19m 47s. With no signs it would take 24m 07s.
    The best signs would take 15m 30s.
    ...

The last line gives the time that you'd get without any `--sign`. If that's no quicker, it reads "No
other signs are quicker." To see what today's signs cost, give them all, and they're simply timed.

A fixed sign is never split or widened, and no other zone reaches across it. It may take in empty
floors, and is printed from its lowest occupied floor to its highest. Signs that make no sense are
refused, and so are those that leave too few cars for the rest, or leave a car with no floors.
Planning around signs takes about as long as planning without them.

## When a car is out of service
Keep your usual command, and add `--out 2` if car 2 isn't running, or `--out 3,1` for two cars, in
any order. Everything is then planned and timed with the running cars alone, including the times
with no signs and with the best signs. They keep their numbers from `--cars`.

    $ tmp/main --cars 12,12,16,16 --travel 2 --doors 8 --boarding 1 --out 2 \
        0 40 55 60 80 80 45 0 70 65 30 25
    Sign          Cars  People  Clear in
    Floors 2-5    3        235   22m 40s
    Floors 6-9    4        195   21m 03s
    Floors 10-12  1        120   17m 10s

    The last car is back in 22m 40s. With no signs it would take 30m 32s.
    ...

A car that's out is struck from any `--sign` that names it, and isn't replaced. So
`--sign 2-6:1,2 --out 2` leaves floors 2 to 6 to car 1. If all of a sign's cars are out, as in
`--sign 11-12:1 --out 1`, nothing would serve its floors, so it's refused. Name another car, or
write `--sign 11-12` to have them chosen.

Give `--out` once, with a comma between the cars. It's refused if it names a car that doesn't exist,
names one twice, or names them all.

## How it decides
- Riders pick among their sign's floors independently, in proportion to population.
- A round trip takes `2 × highest floor × travel + (stops + 1) × doors + 2 × riders × boarding`.
  The car goes up and down, its doors open in the lobby too, and each rider gets in and out.
- All of a zone's cars start in the lobby. A car that's there takes whoever is waiting, up to its
  capacity, and leaves. None is ever held back. Of cars that are there at exactly the same time, the
  larger loads first, and then the lower number.
- Each trip takes its expected time for the riders that it really carries. Only the zone's last load
  can be lighter. The zone is clear when every car is back.
- It compares every way to cut the floors into zones of neighbors and to give each zone one or more
  of the running cars. Of those that keep your fixed signs, the one whose slowest zone clears
  soonest wins.

## What's proved and what's tested
"Clear" and "sooner" mean the clearing time above, with every trip of the average length for its
riders. Luck isn't counted. A real morning can be longer or shorter than the printed time, and other
signs can be quicker on it. Nothing is proved or promised about how much.

Proved, for every plan:
- Every occupied floor is in a zone with at least one car. Zones are runs of neighboring floors and
  don't overlap, and each running car is in exactly one.
- A car that's out is in no zone, and makes no trips. Every other car is planned with its own number
  and capacity.
- Each zone's trips carry exactly the people who work there, and only its last load can be lighter
  than full. Cars load in the order that's given above, so none waits in the lobby while any of its
  zone's people do.
- A zone's clearing time is exactly when its last car is back from those trips.
- Every sign that you fix is one of the zones, with exactly its occupied floors. If it names cars,
  each of them exists, and it gets exactly those of them that are running.
- Every zone is clear by the plan's time. No other plan for the running cars that keeps your signs
  is clear sooner.
- The time for the best signs is the least of any plan, whether it keeps your signs or not. The time
  with no signs is exactly the clearing time when the running cars all serve every floor.

Proved, for any floors and any capacity that's accepted:
- The chance of each highest floor and number of stops is exact, with one stop for a floor however
  many riders pick it. Every outcome that can happen is listed once, no other is listed, and the
  chances add up to exactly 1.
- The average stops, highest floor and round trip are exact.
- Rounding to a whole number goes to the nearest, and a half goes up.

"Exact" means what you'd get by going through every load that a car could have, and timing each one
as above. src/loads.stet spells that out, and calls none of the code that it judges.

It's also proved that a `--sign` which names a car that doesn't exist never reaches the calculation.
Otherwise the proofs cover the calculation alone. Reading your command, refusing a bad one, passing
its cars, times, `--sign` and `--out` on to the calculation, and printing the answer with the right
car numbers are only tested. The proofs also suppose that the calculation finishes, and doesn't run
out of memory or stop at one of the checks below.

Checked on every call, so that a slip would stop the program and not give a wrong answer: that
nothing overflows, that floors come from the lowest up, that a shortcut in counting trips doesn't
count too many, that some car is running, and that some plan keeps the signs that were accepted.

Only tested:
- How ties between divisions are broken, against a model that lists every load and every division of
  small buildings. That the first of two equal cars gets the lower zone is tested on those buildings
  too, and on every mix of four cars in three sizes. Both are tested around fixed signs as well.
- That signs are refused just when they share a floor or can't be kept, against that model, for
  every one or two signs on some buildings of three floors, with and without cars out. So is when
  their refusal names `--out`. The other refusals, and the other reasons, are tested by examples.
- That `--out` gives the same plan as leaving those cars out of `--cars`, ties included, for every
  choice of cars on some small buildings, and the same printed tables on one of 163 floors.
- That the printed signs and their cars, given back, get the same tables, on generated small
  buildings and one of 163 floors.
- That the printed tables say what the plan holds. The real command's whole output is compared with
  a model's, on generated small buildings and some lopsided ones. That covers which floors and car
  each table is for, each car's trips, the grid's totals, lowest terms, tenths and minutes. With
  fixed signs, it covers both lines of the verdict too, and with cars out, the numbers of the
  others.
- That populations with anything among them are refused, and that an unbroken run gives the same
  output wherever it stands, on generated orders and spellings of the options. That a command which
  loses any one comma gets no plan is tested on generated commands, and just which first populations
  are refused by examples.
- By examples: the rest of reading the arguments, lining up the columns, and that the largest
  populations and times don't overflow. A script runs the built program on 163 floors, and checks
  that it fails if its output is lost.
