# Notes

## Rules that must always hold
1. Every unit lies wholly inside the outline, and never on an obstacle.
2. Every unit keeps its clearance from each obstacle, and the setback from the outline.
3. No two units overlap, or stand closer than the gaps that I asked for.
4. No run is shorter than my minimum.
5. No run goes on past my limit without an aisle.
6. The first layout holds the most units of all the candidates tried, apart from those that are
   passed over for a blocked lane. With a cap, each is judged by the units that remain.
7. Every unit has a row and a number of its own, in the order that I'd walk past them.
8. When I ask for aisles, any two neighboring runs in a row have a full aisle between them with no
   obstacle in it.
9. Each row holds the most that it can with its aisles clear and its lanes empty, with each run in
   turn as early and then as long as that allows. My cap then takes units off the end.
10. When I ask for lanes, no unit in any row stands in one.
11. A lane is called blocked exactly when an obstacle enters it, and if I ask for clear lanes I never
    get a blocked one.
12. No layout holds more units than my cap.
13. A cap never moves a unit within a candidate. It only takes units off the end.
14. A program that imports the package can be released, with no extra steps.
15. A site is refused as too large exactly when it's over README.md's limit, unless it's refused for
    something else.

## Other rules
- Clearance is the true distance, so it's round at corners. A unit may be exactly that far away, and
  with no clearance it may touch.
- A run keeps clear as a whole, so a post can't stand in the gap between two of its units.
- In a slanted direction, sizes may be rounded up by one part in 10^8. A clearance may be rounded up
  by two parts, there or from a slanted side or a corner. Neither is ever rounded down.
- An even step's offset or shift may be rounded down by up to 10^-8 of the unit of length.
- Rows are evenly spaced across the whole site. A row that holds nothing gets no number.
- An aisle is one rectangle, as deep as its row, that no obstacle enters or covers, though one may
  touch it. It may lie in a clearance, in the setback or outside the outline. A row's ends need none.
- Each row chooses its own aisles, so they needn't line up from row to row. With lanes, a lane is the
  row's aisle wherever it's clear in that row, and the row finds another where it isn't.
- An aisle that's narrower than the gap between units is widened to that gap, and all of that width
  is clear.
- Lanes are square to the rows, as wide as an aisle, and one run at the limit apart. Every run lies
  within one block between them, and may touch a lane.
- Lanes are tried at each even step from the site's near end, and with a block ending at its far end.
  Each of those shifts is tried with each offset.
- A line fixes the rows square to it, with a lane centered on it. `steps` and `longest_sides` then
  have no effect, though they still have to be in range.
- A layout lists the lanes that have a unit before them and a unit after them, and the one on the line.
- A lane's strip has no ends, so even an obstacle that's wholly outside the outline can block it.
- With only clear lanes, a candidate that would list a blocked lane is passed over whole. It never
  gives up units to keep that lane off its list.
- A candidate that's over the cap gives up as few units as it can, back from the end of its last row.
  Its rows, its lanes and whether it's passed over then go by the units that remain.
- A run that the cap would leave shorter than the minimum goes whole, so a layout may fall short of
  the cap. A cap below the minimum gives no layouts, and only a cap below 1 is refused.
- Among layouts that tie, the direction from the longer side wins, then along before square to it,
  then the smaller offset, and then the smaller shift.
- An angle is in degrees from the x axis toward the y axis, more than -90 and at most 90. Facing that
  way with y up, row 1 is on the right and unit 1 is the nearest.
- A ring may repeat a corner or touch itself. Any ground that it winds around counts as inside it,
  unless it winds back just as often, as it does around a courtyard.
- `slides` and a lane's `steps` are at most 10^8.
