# Notes

## Rules that must always hold
1. Every unit lies wholly inside the outline and never on an obstacle. It keeps the setback from the
   outline, and each obstacle's clearance from that obstacle.
2. No two units overlap, or stand closer than the gaps that I asked for.
3. No run is shorter than my minimum, or goes on past my limit without an aisle.
4. When I ask for aisles, any two neighboring runs in a row have a full aisle between them with no
   obstacle in it.
5. When I ask for lanes, no unit in any row stands in one. A lane is called blocked exactly when an
   obstacle enters it, and if I ask for clear lanes I never get a blocked one.
6. Before any cap, each row holds the most that it can with its aisles clear and its lanes empty, with
   each run in turn as early and then as long as that allows.
7. No layout holds more units than my cap. A cap only takes units off the end of a candidate and never
   moves one, and the candidate is then judged by the units that remain.
8. The first layout holds the most units of all the candidates tried, apart from those that are
   passed over for a blocked lane.
9. Every unit has a row and a number of its own, in the order that I'd walk past them.
10. A site is refused as too large exactly when it's over README.md's limit, unless it's refused for
    something else.
11. A program that imports the package can be released, with no extra steps.

## Other rules
- Clearance is the true distance, so it's round at corners. A unit may be exactly that far away, and
  with no clearance it may touch.
- A run keeps clear as a whole, so a post can't stand in the gap between two of its units.
- In a slanted direction, a size may be rounded up by one part in 10^8. A clearance may be rounded up
  by two parts, there or from a slanted side or a corner.
- An even step's offset or shift may be rounded down by up to 10^-8 of the unit of length.
- Rows are evenly spaced across the whole site. A row that holds nothing gets no number.
- With a line, `steps` and `longest_sides` still have to be in range.
- With only clear lanes, a candidate never gives up units to keep a blocked lane off its list.
- Among layouts that tie, the direction from the longer side wins, and then along before square to it.
- A ring may repeat a corner or touch itself.
