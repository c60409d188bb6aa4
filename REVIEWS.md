# Reviews

The bugs below are fixed, and the owner has settled every question. README.md has the answers.

## 2027-01-09, after the cap was added
**No bug found.** The items below are all as README.md or NOTES.md describes, but could hurt a user.

### For the owner to decide
"The panels" are those of test/large_sites.stet, and so are the fields. Times are from one run each.

1. **A small cap can still take minutes.** The square field with 1,000 sheds, the panels, `Lanes {}`
   and a cap of 30 took 137 s, the same as with no cap. The field with 1,000 sides took 75 s. Every
   layout returned had reached the cap, which no later candidate could beat. Should a cap save time?
2. **A setback can turn seconds into minutes.** The field with 1,000 sides, the panels and no lanes
   took 4 s with no setback, 37 s with 10 m, and 160 s with 50 m. README.md's formula allows for
   that, but every time that it quotes is with no setback. With `longest_sides: 10` the last took
   1.6 s, and held 103,346 panels in place of 103,360. Is that fast enough?
3. **A cap can fall short, though the site has room.** On the cap ticket's site, with `min_run: 2`
   and a cap of 13, both layouts hold 12, so one trader has no stall. At 0 degrees, runs of 3, 3, 3,
   2 and 2 would hold 13 with no unit moved, but that takes a unit from a run before the last. With
   a cap of 1 there are no layouts, just as if nothing fitted. The ticket doesn't mention the
   minimum run. Is this what you want?

### What I tried
- **A separate model,** in floats, of directions, offsets, shifts, each row's best count, packing and
  the list of lanes, on 150,000 random sites. They had slanted and notched outlines, posts, fences,
  overlapping obstacles, clearances, aisles and lanes. Six differed, each where the rounding that
  NOTES.md allows in a slanted direction lost an exact fit, or one within that rounding.
- **Even steps that aren't whole numbers,** on 230,000 more sites. About 1 in 4,000 differed in a
  count or an offset, as the rounding of a step allows. For example, one site holds 149 units, and
  150 when every length is multiplied by 4. I didn't trace each of these.
- **A cap on each of the 150,000,** half of those with lanes asking for clear ones. None went over
  the cap, listed a wrong lane, or held fewer than the uncapped layout cut back, where that layout
  was allowed. Without lanes, no unit moved at the same offset.
- **The ends of every range,** in 3 million calls, of which 350,000 returned layouts. None panicked.
- **Large sites,** with up to 100,000 corners, 5,000 sheds or 10,000 posts. The counts and times that
  I checked in README.md hold, and its examples and the demo run.
- **The gaps that earlier tickets accepted,** which behave as they say. A hole drawn as a loop of the
  outline that goes the same way is filled. An obstacle that crosses itself at a corner is accepted.
  A clear lane may leave the site, and a post far outside it blocks one.

## 2027-01-09, a second look
**Two bugs.** The three questions above are still open.

### Bugs
1. **A program that imports the package can't be released.**
   - Input: in an empty folder, run `stet new . tool` and `stet add PATH/TO/rowfit local/rowfit`.
     Replace the starter's code and tests with README.md's first example, as src/main.stet. Run
     `stet release`.
   - Right answer: it builds out/main. SPEC.md asks for "a package that other programs import", and
     a release is how a Stet program ships.
   - What it did: after about 50 s, `release: FAILED: 2 claims aren't proved
     (deps/local.rowfit/core/cap.stet:11, deps/local.rowfit/core/runs.stet:182)`, and no release was
     built. Both searches reached their limits, the first at lemmas/passages.stet:102. Neither claim
     was shown to be false. The importer's `stet prove --thorough` fails on the same two.
   - It happened with an empty cache too, and with a program that only plans one rectangle. Running
     `stet prove deps` first didn't help, nor did copying proofs/found/ into the importer. Programs
     that import 2551d18 (before the cap) or 3725dfc (before lanes) fail at the same two steps.
   - It's easy to miss, since the package's own `stet release` and the demo's both pass. So do the
     importer's `stet run`, `stet build` and `stet prove deps`.
2. **A row can leave its first place empty, and move that unit on for no gain.** This one is minor,
   since the count is right.
   - Input: the rectangle from (0, 0) to (2500, 250), with posts at (350, 370) and (1750, 370) that
     each have a clearance of 130. Units are 300 long and 250 deep with no gap, and an aisle of 500
     follows at most 5. The row is free from 0 to 300, 400 to 1700, and 1800 to 2500.
   - Right answer: 1 at 0, 3 at 800 and 1 at 2200. NOTES.md says that runs are packed toward the
     start, and that "a unit stays in the earlier run where moving it gains nothing". The package
     itself gives those five with `max_run: 3`, and the first four if the site ends at 1700.
   - What it did: 4 at 400 and 1 at 2100. That's also five, with nothing at 0.

### For the owner to decide
1. **Near twins can fill the list.** The outline (0, 0), (34404, 20672), (18947, 46397),
   (-15457, 25724) is a turned rectangle, rounded to whole numbers. With units of 3000 by 2500 and a
   row gap of 3000, two of the five layouts are at 31.00 degrees and three are at -59.00. Only sides
   that are exactly parallel share a direction. Should those that are nearly parallel?
2. **A row may take an aisle more than it needs.** In the rectangle from (0, 0) to (3600, 250), put a
   wall from x = 2000 to 2100. Units are 300 by 250, `min_run` is 2, and an aisle of 200 follows at
   most 5. It gives 4 at 0, 2 at 1400 and 4 at 2300, where 5 at 0 and 5 at 2100 hold as many. The
   first keeps more units before the wall, and the second has "the full ones first". NOTES.md can be
   read either way. Which do you want?

### What I tried
- **Using it from another project,** through `stet add`, as far as a release. That found bug 1.
- **An exact model of where a row's units go,** on 100,000 one-row sites with narrow notches, walls,
  fences, wide aisles and lanes. Every count was right. About 1 in 100 was packed differently, as in
  bug 2 or question 2.
- **Changes that should change nothing,** on 15,000 random sites, some with lanes or a cap. I moved
  each almost 10^12 away, reversed its rings, started them at another corner, repeated their first
  corners, gave every obstacle twice, and gave the largest cap. No layout changed, apart from the
  order of directions, which I didn't compare for reversed or restarted rings.
- **The tickets' promise that old answers stay.** With no cap, 9,200 of those sites gave just what
  they did before the cap was added. With no lanes either, 5,400 gave what they did before lanes.
- **Other large sites, for time:** an outline of 4,000 stair-step corners, ponds of 1,000 corners, a
  market among 4,800 buildings, runs of 1 or 2, and clear lanes with and without a cap. None took over
  11 s, apart from 3,000 trees with lanes, which took 40 s, as README.md would lead one to expect.
