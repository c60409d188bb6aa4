# Notes

## Open questions about the spec
- **Does an obstacle count as an aisle?** Here a run ends at an obstacle, and the next run starts at
  least an aisle's width later, with the obstacle counted in that width. So a thin post never joins
  two full runs, but the break at a wide obstacle needn't be one that a person can walk through.
- **Must aisles line up from row to row?** The spec asks for the aisles that hold the most, so each
  row chooses its own.

## Rules that must always hold
1. Every unit lies wholly inside the outline, and never on an obstacle.
2. Every unit keeps its clearance from each obstacle, and the setback from the outline.
3. No two units overlap, or stand closer than the gaps that I asked for.
4. No run is shorter than my minimum.
5. No run goes on past my limit without an aisle.
6. The first layout holds the most units of all the candidates tried.
7. Every unit has a row and a number of its own, in the order that I'd walk past them.
