// Calls `plan`, and puts what it says in a form that's easy to compare.
import rowfit { Layout, Rules, Search, Site, plan }
import ./audit { audit }

// The layout at 0 degrees, once it has been audited.
pub fn level(site: Site, rules: Rules) -> Layout? {
  layout = try plan(site, rules).first_where(found => found.angle() == 0.0)
  audit(site, rules, layout, 1e-9)
  layout
}

// For each row of the level layout, the size of each run and the x that it starts at.
pub fn rows(site: Site, rules: Rules) -> List<Text> {
  units = level(site, rules)?.units() else []
  units.chunks_by(unit => unit.row).map(row => {
    row.chunks_by(unit => unit.run).map(run => "{run.size} at {run[0].corners[0].x}").join(", ")
  })
}

// The x that each lane of the level layout starts at.
pub fn lanes(site: Site, rules: Rules) -> Text {
  found = level(site, rules)?.lanes() else []
  found.map(lane => "{lane.corners[0].x}{if lane.is_blocked { " blocked" } else { "" }}").join(", ")
}

// The sentence that `plan` fails with, if it does. One slide keeps a large site quick.
pub fn refusal(site: Site, rules: Rules, search: Search = Search { slides: 1 }) -> Text {
  _ = plan(site, rules, search) catch problem { return "{problem}" }
  ""
}
