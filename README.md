# Morning Elevator Stops

This command is for the manager of an office building whose elevators have movable signs. Every
morning a crowd waits in the lobby, and it clears sooner if each car only serves some of the floors.
You give the command your floors and up to four cars, and it prints the signs that are expected to
clear the crowd soonest. For each car it also gives the exact odds of how many stops a full load
makes and how high it goes.

## Getting the best signs
Run `stet build` once, which writes the program to tmp/main. Then give it:
- the capacity of each car, from 1 to 500, with commas between them (`--cars`)
- the whole seconds that it takes to travel one floor (`--travel`), to open and close the doors
  (`--doors`), and for one rider to get in or out (`--boarding`)
- how many people work on floors 1, 2, 3 and so on, which are called the populations

The lobby is floor 0, and cars are numbered from 1 in the order of `--cars`. This building has four
cars and twelve floors. Here and below, `...` stands for output that's left out.

    $ tmp/main --cars 12,12,16,16 --travel 2 --doors 8 --boarding 1  0 40 55 60 80 80 45 0 70 65 30 25
    Sign          Cars  People  Clear in
    Floors 2-4    1        155   15m 30s
    Floors 5-6    3        160   13m 20s
    Floors 7-9    2        115   13m 50s
    Floors 10-12  4        120   14m 35s

    The last car is back in 15m 30s. With no signs it would take 24m 07s.

    Car  Sign          Capacity  Trips  Avg stops  Avg highest  Avg round trip
    1    Floors 2-4          12     13        3.0          4.0           71.7s
    ...

    Floors 2-4, car 1: odds for 12 riders, in percent
    Highest \ stops     1    2     3   Any
                  2  <0.1    -     -  <0.1
                  3  <0.1  0.3     -   0.3
                  4  <0.1  3.3  96.4  99.7
                Any  <0.1  3.6  96.4   100
    ...

The first table has the signs to put up. The floors on one sign are called a zone. "Clear in" is
when a zone's last car is back in the lobby, and the sentence below the table gives the latest of
those times. The last riders have left the lobby up to a round trip earlier.

The second table has a row for each car. "Trips" counts the loads that it takes, and is 0 if nobody
is left for it. The averages and odds are always those of a full car, even if its last load is
lighter.

The other tables give the chance of each highest floor and number of stops, where a `-` marks one
that can't happen. Add `--exact` to get them as fractions. With a single car, they're the odds for
the whole building:

    $ tmp/main --exact --cars 2 --travel 2 --doors 8 --boarding 1  1 0 3
    ...
    Highest  Stops  Chance
          1      1  1/16
          3      1  9/16
          3      2  3/8

If there's a mistake in the command, the program says what it is and exits with 2.

With cars of about 25, expect to wait a few seconds for 163 floors. For 600 it takes a few minutes
and about 500 MB. The time also grows steeply with capacity, so cars of 500 take seconds for 20
floors, and minutes for 163.

## Fixing some signs
`--sign` fixes one zone, and the other floors and cars are planned around it. Give it once for each
sign, in any order.

| Option | What it fixes |
|-|-|
| `--sign 2-4:1,3` | Floors 2 to 4 are one zone, served by cars 1 and 3 and no others. |
| `--sign 7:2` | Floor 7 is a zone by itself, served by car 2. |
| `--sign 7-9` or `--sign 7` | Those floors are one zone, and the program chooses its cars. |

Here a tenant on floors 11 and 12 has been promised car 1:

    $ tmp/main --cars 12,12,16,16 --travel 2 --doors 8 --boarding 1 --sign 11-12:1 \
        0 40 55 60 80 80 45 0 70 65 30 25
    Sign          Cars  People  Clear in
    Floors 2-4    2        155   15m 30s
    Floors 5-7    3        205   19m 47s
    Floors 9-10   4        135   14m 06s
    Floors 11-12  1         55    7m 50s

    The last car is back in 19m 47s. With no signs it would take 24m 07s.
    The best signs would take 15m 30s.
    ...

The last line gives the time that you'd get without any `--sign`. If that's no quicker, it reads "No
other signs are quicker." To see what today's signs cost, give them all, and they're simply timed.

A fixed sign is never split or widened, and no other zone reaches across it. It may take in empty
floors, and is printed from its lowest occupied floor to its highest. Signs that make no sense are
refused, and so are those that leave too few cars for the rest, or leave a car with no floors.
Planning around signs takes about as long as planning without them.

## When a car is out of service
Keep your usual command, and add `--out 2` if car 2 isn't running, or `--out 3,1` for two cars, in
any order. Everything is then planned and timed with the running cars alone, including the times
with no signs and with the best signs. They keep their numbers from `--cars`.

    $ tmp/main --cars 12,12,16,16 --travel 2 --doors 8 --boarding 1 --out 2 \
        0 40 55 60 80 80 45 0 70 65 30 25
    Sign          Cars  People  Clear in
    Floors 2-5    3        235   22m 40s
    Floors 6-9    4        195   21m 03s
    Floors 10-12  1        120   17m 10s

    The last car is back in 22m 40s. With no signs it would take 30m 32s.
    ...

A car that's out is struck from any `--sign` that names it, and isn't replaced. So
`--sign 2-6:1,2 --out 2` leaves floors 2 to 6 to car 1. If all of a sign's cars are out, as in
`--sign 11-12:1 --out 1`, nothing would serve its floors, so it's refused. Name another car, or
write `--sign 11-12` to have them chosen.

Give `--out` once, with a comma between the cars. It's refused if it names a car that doesn't exist,
names one twice, or names them all.

## How it decides
- Riders pick among their sign's floors independently, in proportion to population.
- A round trip takes `2 × highest floor × travel + (stops + 1) × doors + 2 × riders × boarding`.
  The car goes up and down, its doors open in the lobby too, and each rider gets in and out.
- All of a zone's cars start in the lobby. A car that's there takes whoever is waiting, up to its
  capacity, and leaves. None is ever held back. Of cars that are there at exactly the same time, the
  larger loads first, and then the lower number.
- Each trip takes its expected time for the riders that it really carries. Only the zone's last load
  can be lighter. The zone is clear when every car is back.
- It compares every way to cut the floors into zones of neighbors and to give each zone one or more
  of the running cars. Of those that keep your fixed signs, the one whose slowest zone clears
  soonest wins.

Luck isn't counted. Every trip is given its average length, so a zone's time is the latest of its
cars' expected finishes, and not the average of whichever is latest. A real morning can be longer or
shorter than the printed time, and other signs can be quicker on it. Nothing is proved or promised
about how much.

## Where the populations go
A stray number that was read as a floor would move every floor above it. So the populations must
stand together in one unbroken run, before, after or between the options. If anything comes between
two of them, even `--exact` or `--`, they're refused.

They're also refused if they come straight after a list of cars, and the first could be one more of
that list. You're then asked whether a comma is missing:

| Straight after | A first population is refused if it's | As in |
|-|-|-|
| `--out`, or a `--sign` that names cars | from 1 to the number of cars in `--cars` | `--out 3 1 40 55` |
| a `--cars` of fewer than four | from 1 to 500 | `--cars 12 16 40 55` |

If it really is floor 1's population, put the populations last with `--` before them, as in
`--out 3 -- 1 40 55`.

Any other stray number that's right next to the populations can't be told from a floor, and is read
as one with no warning:
- one after a time, as in `--travel 2 8 40 55`, or after `--exact` or `--`
- one after a `--sign` with no cars, as when the `-` or `:` is missed in `--sign 2 6 40 55`
- a fifth capacity, a capacity above 500, or the number of a car that doesn't exist
- one that starts the command, or is among the populations or just after them, as in
  `40 55 12 --cars 12,16`

## What's proved and what's tested
Stet's compiler proves some things about this program for every input, and the rest is tested on
many inputs. "Clear" and "sooner" refer to the times under "How it decides", without luck.

### What's proved
These hold for every plan:
- Every occupied floor is in a zone with at least one car. Zones are runs of neighboring floors and
  don't overlap, and each running car is in exactly one.
- A car that's out is in no zone, and makes no trips. Every other car is planned with its own number
  and capacity.
- Each zone's trips carry exactly the people who work there, and only its last load can be lighter
  than full. Cars load in the order that's given above, so none waits in the lobby while any of its
  zone's people do.
- A zone's clearing time is exactly when its last car is back from those trips.
- Every sign that you fix is one of the zones, with exactly its occupied floors. If it names cars,
  each of them exists, and it gets exactly those of them that are running.
- Every zone is clear by the plan's time. No other plan for the running cars that keeps your signs
  is clear sooner.
- The time for the best signs is the least of any plan, whether it keeps your signs or not. The time
  with no signs is exactly the clearing time when the running cars all serve every floor.

These hold for any floors, and any capacity that's accepted:
- The chance of each highest floor and number of stops is exact, with one stop for a floor however
  many riders pick it. Every outcome that can happen is listed once, no other is listed, and the
  chances add up to exactly 1.
- The average stops, highest floor and round trip are exact.
- Rounding to a whole number goes to the nearest, and a half goes up.

"Exact" means what you'd get by going through every load that a car could have, and timing each one.

It's also proved that a `--sign` which names a car that doesn't exist never reaches the calculation.
Otherwise the proofs cover the calculation alone. They suppose that it finishes, and doesn't run out
of memory or stop at one of the checks below.

### What's checked as it runs
A slip in any of these would stop the program, and not give a wrong answer. It checks that nothing
overflows, that floors come from the lowest up, that a shortcut in counting trips doesn't count too
many, that some car is running, and that some plan keeps the signs that were accepted.

### What's only tested
Several tests use a slow model, which lists every load and every division of a small building.
- **Reading the command is only tested,** and so is passing its cars, times, `--sign` and `--out` on
  to the calculation. Where the populations may stand is tried on generated commands, with the
  options shuffled or a comma missed. The rest is tried by examples, including the largest numbers.
- **Refusing a command is only tested.** Which signs are refused, and when `--out` is named as a
  cause, is tried for every one or two signs on some buildings of three floors. The other refusals,
  their words and their order are tried by examples.
- **Breaking ties is only tested.** The choice among equally quick divisions is compared with the
  model's. Tests also check that the first of two equal cars gets the lower zone, and that `--out`
  gives the same plan as leaving those cars out of `--cars`.
- **Printing the answer is only tested.** Every word and figure, including the cars' numbers, is
  compared with the model's on generated buildings, and the layout is tried by examples. Tests also
  check that the printed signs, given back with `--sign`, get the same tables.

A script also runs the built program on 163 floors, and checks that it fails if its output is lost.

## Working on it
Run `stet prove --thorough` and `stet test --thorough --scripts` to check a change. NOTES.md has the
rules that must always hold, and the finer ones that this page leaves out. The top of
src/building.stet explains the ways that the code refers to a car.

| To find | Look in src/ at |
|-|-|
| How a command is read or refused | command_line.stet, and the modules that it imports |
| How a plan is chosen | plan.stet, and the search in division.stet |
| How a zone is timed | zone_times.stet, which uses trip.stet and clearing.stet |
| The odds, and what's printed | odds.stet, report.stet and odds_report.stet |
| What the proved claims mean | plan_rules.stet, clearing_rules.stet and loads.stet |
| The tests of whole commands | end_to_end/, which has a file for each subject |
| The slow models, and the tests' buildings | model.tests, report_model.tests and samples.tests |
