# Reviews

## 2027-01-08, at 53d479f
One bug, and four things for the owner to decide. No wrong odds, wrong car numbers or panics were
seen. All the examples use `--travel 2 --doors 8 --boarding 1`.

### What was tried
- About 20,000 random commands against a separate model in exact fractions, which lists every
  division. They had up to 8 floors, empty floors, many ties, huge populations and times, `--sign`,
  `--out` and shuffled options. Every printed figure agreed, and so did which commands were refused.
  Each plan's signs were given back, and `--out` with no `--sign` was compared with leaving those
  cars out.
- About 70 odd or malformed arguments, and the 23 given cases.
- Large inputs, up to 600 floors and cars of 500. The times were much as README.md says. Four cars
  of 500 took 8 seconds for 20 floors, and 7 minutes for 163.
- Simulated mornings in 2,500 buildings of 5 to 10 floors, with four equal cars of 12 to 20. A car
  that's back takes whoever is waiting, up to its capacity, and is timed as README.md says for the
  riders that it really has.

### Bug: the recommended signs can lose far more than the 5% that NOTES.md allows
**Input:** `--cars 20,20,20,20` and populations `26 15 20 37 36 36 25 23`.

**Right answer:** NOTES.md says that other signs can be "up to about 5% quicker on a real morning",
and README.md said "a few percent". So the recommended signs should come within about 5% of
`--sign 1-3:1 --sign 4-6:2,3 --sign 7-8:4`, which never take more than **4m 48s**. Car 1 makes three
trips of at most 84 seconds, and one of at most 30 for its 61st rider. The other cars each make
three of at most 96.

**What it did:** It recommends floors 1-2, 3-4 and 5-8, with two cars for the last. Those average
**5m 36s** over 20,000 simulated mornings, so the other signs are 14% quicker. Given those signs, it
times them at 5m 36s and says "The best signs would take 5m 35s", so the manager would drop them.

It's worse with fewer people. For `9 12 8 7 1` and the same cars, it recommends 1, 2-3, 4 and 5,
which take 76 seconds. Signs of 1, 2, 3 and 4-5 take at most 60, or 21% less, and it times them at
83.

| People on a floor | Buildings | Other signs over 5% quicker | Over 10% | Worst |
|-|-|-|-|-|
| 25 to 90 | 275 | 4 | 0 | 7% |
| 10 to 40 | 531 | 24 | 7 | 14% |
| 5 to 25 | 736 | 81 | 24 | 18% |
| 1 to 15 | 958 | 165 | 84 | 27% |

These plans are the best by the clearing time that NOTES.md defines, so no claim is broken. But
NOTES.md says that the owner chose that definition at a cost of a few percent.

### For the owner to decide
NOTES.md or README.md names each of these, so they aren't counted as bugs.
1. **Should `--out 3 1`, with a space, be caught?** Just before the populations, the 1 becomes
   floor 1. `--cars 12,12,16,16 --out 3 1 0 40 55 60 80 80 45 0 70 65 30 25` exits with 0, gives
   floors 1-5 to car 1, which is being repaired, and moves every floor up by one, so that the last
   sign reads "Floors 10-13" in a building of 12. `--sign 1:1 2` moves the floors in the same way.
2. **Should the printed time be able to fall short of one trip to the top floor?** With
   `--cars 10,10`, ten people on floor 1 and one on floor 40, it says "The last car is back in
   2m 21s". Taking that one person up, alone, takes 2m 58s.
3. **Should a nearly empty trip be timed as a full one?** `--cars 20` and 21 people on floor 1 get
   2m 00s, though they need 1m 22s. The output doesn't say that its times are for full cars.
4. **Should a sign whose cars are all out be refused?** This is the open question in NOTES.md.
   Adding `--out 1` to a usual command that has `--sign 11-12:1` gets no plan, though the ticket
   wants to "just add to it". The refusal is clear, and names the sign.

## 2027-01-08, a second look, at f997f8a
No new bug, and four more things for the owner to decide. The code hasn't changed, so the bug above
is still open. The examples use the same times.

### What was tried
- 4,000 random commands of real size, with 9 to 18 floors and cars of 8 to 26, against a new exact
  model that gets the odds by inclusion and exclusion. They had ties, empty floors, `--sign`,
  `--out` and `--exact`. Every figure in the 2,390 plans agreed, and so did the wording and the
  numbers of the 1,610 refusals.
- About 80 odd arguments, such as `1,200`, `010`, a pasted dash, a carriage return, bytes that
  aren't UTF-8, car numbers past 2^32 and 2^64, `--out=2` and a misplaced `--`. None caused a panic.
- Output that's closed, cut off by a size limit, or sent to a slow non-blocking pipe. The first two
  are reported, and the third arrives whole.
- Other kinds of large input. With 163 floors, it took under 3 seconds for equal floors, cars of 80,
  `--exact` or populations of 10^14. 100,000 floors with 20 occupied took 0.1 seconds.
- Simulated mornings as above, but with cars of unequal sizes, in 16,000 buildings. These were
  compared with the printed time and with having no signs.

### For the owner to decide
These are numbered on from the list above. Each keeps to NOTES.md and README.md, apart from the 5%
that's reported above.

5. **Should the verdict promise a gain from signs that are slower than none?** For
   `--cars 16,26,16,16` and `90 79 28`, it says "The last car is back in 4m 12s. With no signs it
   would take 4m 47s." In 20,000 simulated mornings, its signs always took 4m 02s. Without signs it
   took at most 3m 48s, whichever car loaded first. So the bug above can reverse the verdict too.
   That's rare: it happened in 6 of 3,948 buildings of 3 to 12 floors where a gain was promised.
6. **Should the desk be told to hold a car that has 0 trips?** `--cars 26,8,8,8` and `19 1` gives
   all four cars one sign, and says 0m 40s. That needs the crowd to be kept out of car 1, and the
   only hint is a 0 in the second table. If car 1 loads first, the morning takes 1m 12s. Without it,
   the average is 46 seconds. This was seen only with 25 or fewer people on a floor.
7. **Should a missed comma in `--cars` be caught?** This is question 1 again, in the form that
   README.md names. `--cars 12,12,16 16 0 40 55 60 80 80 45 0 70 65 30 25` exits with 0, drops
   car 4, and prints "Floors 10-13" in a building of 12.
8. **Should "too few cars" say that `--out` is the cause?** README.md's building gets a plan with
   `--sign 2-6:1,2 --sign 11-12:3`. Adding `--out 4` gives "too few cars: what's left needs 1 car,
   and --sign leaves 0". Refusing is right, but the signs do leave car 4, and the message names
   neither `--out` nor floors 7-10, which have no car.
