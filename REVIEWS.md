# Reviews

## 2027-01-09, after the cap was added
**No bug found.** The items below are all as README.md or NOTES.md describes, but could hurt a user.

### For the owner to decide
"The panels" are those of test/large_sites.stet, and so are the fields. Times are from one run each.

1. **A small cap can still take minutes.** The square field with 1,000 sheds, the panels, `Lanes {}`
   and a cap of 30 took 137 s, the same as with no cap. The field with 1,000 sides took 75 s. Every
   layout returned had reached the cap, which no later candidate could beat. Should a cap save time?
2. **A setback can turn seconds into minutes.** The field with 1,000 sides, the panels and no lanes
   took 4 s with no setback, 37 s with 10 m, and 160 s with 50 m. README.md's formula allows for
   that, but every time that it quotes is with no setback. With `longest_sides: 10` the last took
   1.6 s, and held 103,346 panels in place of 103,360. Is that fast enough?
3. **A cap can fall short, though the site has room.** On the cap ticket's site, with `min_run: 2`
   and a cap of 13, both layouts hold 12, so one trader has no stall. At 0 degrees, runs of 3, 3, 3,
   2 and 2 would hold 13 with no unit moved, but that takes a unit from a run before the last. With
   a cap of 1 there are no layouts, just as if nothing fitted. The ticket doesn't mention the
   minimum run. Is this what you want?

### What I tried
- **A separate model,** in floats, of directions, offsets, shifts, each row's best count, packing and
  the list of lanes, on 150,000 random sites. They had slanted and notched outlines, posts, fences,
  overlapping obstacles, clearances, aisles and lanes. Six differed, each where the rounding that
  NOTES.md allows in a slanted direction lost an exact fit, or one within that rounding.
- **Even steps that aren't whole numbers,** on 230,000 more sites. About 1 in 4,000 differed in a
  count or an offset, as the rounding of a step allows. For example, one site holds 149 units, and
  150 when every length is multiplied by 4. I didn't trace each of these.
- **A cap on each of the 150,000,** half of those with lanes asking for clear ones. None went over
  the cap, listed a wrong lane, or held fewer than the uncapped layout cut back, where that layout
  was allowed. Without lanes, no unit moved at the same offset.
- **The ends of every range,** in 3 million calls, of which 350,000 returned layouts. None panicked.
- **Large sites,** with up to 100,000 corners, 5,000 sheds or 10,000 posts. The counts and times that
  I checked in README.md hold, and its examples and the demo run.
- **The gaps that earlier tickets accepted,** which behave as they say. A hole drawn as a loop of the
  outline that goes the same way is filled. An obstacle that crosses itself at a corner is accepted.
  A clear lane may leave the site, and a post far outside it blocks one.
