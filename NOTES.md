# Notes

## Open questions about the spec
- **Does an obstacle count as an aisle?** Here a run ends at an obstacle, and the next run starts at
  least an aisle's width later, with the obstacle counted in that width. So a thin post never joins
  two full runs, but the break at a wide obstacle needn't be one that a person can walk through: two
  full runs may stand hard against the two faces of a wall. The alternative is to leave a clear aisle
  beside the obstacle, which holds fewer units.
- **Must aisles line up from row to row?** The spec asks for the aisles that hold the most, so each
  row chooses its own, and an aisle needn't lead through the next row. The alternative is straight
  aisles across the site, which hold fewer units.
- **Should a ring that crosses itself exactly at a corner be refused?** Here it's accepted, though
  any other crossing is refused. So the bow tie (0, 0), (50, 50), (100, 100), (100, 0), (0, 100)
  covers only its two triangles, and a hole that's drawn as a loop of the outline, going round the
  same way, is filled with units. Refusing these would also refuse a figure of eight that's meant.

## Rules that must always hold
1. Every unit lies wholly inside the outline, and never on an obstacle.
2. Every unit keeps its clearance from each obstacle, and the setback from the outline.
3. No two units overlap, or stand closer than the gaps that I asked for.
4. No run is shorter than my minimum.
5. No run goes on past my limit without an aisle.
6. The first layout holds the most units of all the candidates tried.
7. Every unit has a row and a number of its own, in the order that I'd walk past them.

## Other rules
- Clearance is the true distance, so it's round at corners. A unit may be exactly that far away, and
  with no clearance it may touch.
- A run keeps clear as a whole, so a post can't stand in the gap between two of its units.
- In a slanted direction, sizes may be rounded up by one part in 10^8. A clearance may be rounded up
  by two parts, there or from a slanted side or a corner. Neither is ever rounded down.
- An even step's offset may be rounded down by up to 10^-8 of the unit of length.
- Rows are evenly spaced across the whole site. A row that holds nothing gets no number.
- Runs are packed toward the start of their row, with the full ones first. The last runs give up
  units where that saves a run from being too short.
- An aisle that's narrower than the gap between units is widened to that gap.
- Among layouts that tie, the direction from the longer side wins, then along before square to it,
  and then the smaller offset.
- An angle is in degrees from the x axis toward the y axis, more than -90 and at most 90. Facing that
  way with y up, row 1 is on the right and unit 1 is the nearest.
- A ring may repeat a corner or touch itself. Any ground that it winds around counts as inside it,
  unless it winds back just as often, as it does around a courtyard.
- `slides` is at most 10^8.
