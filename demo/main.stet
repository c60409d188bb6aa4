// Fits solar panels in a field with a barn, a pond, an oak and a buried cable. It lists the best
// layouts on standard error, and prints a drawing of the first and its lanes as SVG. Lengths are in
// millimeters.
import markup
import rowfit { Aisles, Lanes, Layout, Obstacle, Point, Position, Rules, Site, plan }

fn in_meters(corners: [(Int, Int)]) -> List<Point> {
  corners.map(((x, y)) => Point { x: x * 1000, y: y * 1000 })
}

const field = Site {
  outline: in_meters([(2, 8), (58, 2), (78, 24), (72, 52), (46, 46), (34, 58), (8, 48)]),
  setback: 1500,
  obstacles: [
    Obstacle { corners: in_meters([(14, 14), (24, 14), (24, 21), (14, 21)]), clearance: 2000 },
    Obstacle {
      corners: in_meters([(52, 28), (58, 25), (64, 29), (62, 36), (55, 37)]),
      clearance: 1500,
    },
    Obstacle { corners: in_meters([(28, 39)]), clearance: 4500 },
    Obstacle { corners: in_meters([(40, 4), (43, 22)]), clearance: 500 },
  ],
}

const panels = Rules {
  length: 1134,
  depth: 1722,
  gap: 20,
  row_gap: 1200,
  min_run: 4,
  aisles: Aisles { max_run: 12, width: 1500, lanes: Lanes {} },
}

fn drawing(site: Site, layout: Layout) -> Html {
  var shapes: List<Html> = ["<polygon points='{listed(site.outline)}' fill='#e3edcf'/>"]
  for obstacle in site.obstacles {
    // A round stroke that's twice as wide as the clearance shows the ground that's kept free.
    points = listed(obstacle.corners + [obstacle.corners[0]])
    shapes.push(
      "<polygon points='{points}' stroke='#f0d5ad' stroke-width='{2 * obstacle.clearance}'/>"
    )
    shapes.push("<polygon points='{points}' stroke='#8c6d46' stroke-width='400' fill='#8c6d46'/>")
  }

  for lane in layout.lanes() {
    (color, state) = if lane.is_blocked { ("#d1495b", "Blocked") } else { ("#7a7a7a", "Clear") }
    shapes.push("""
      <polygon points='{rounded(lane.corners)}' fill='{color}' fill-opacity='0.45'>
        <title>{state} lane</title>
      </polygon>
      """)
  }

  for unit in layout.units() {
    shapes.push("""
      <polygon points='{rounded(unit.corners)}' fill='#27497d' stroke='#a9c1e6' stroke-width='50'>
        <title>Row {unit.row}, panel {unit.number}</title>
      </polygon>
      """)
  }

  """
    <svg xmlns='http://www.w3.org/2000/svg' viewBox='0 -60000 80000 60000'>
      <g transform='scale(1 -1)' stroke-linejoin='round' stroke-linecap='round'>{shapes}</g>
    </svg>
    """
}

fn listed(corners: [Point]) -> Text { corners.map(at => "{at.x},{at.y}").join(" ") }

fn rounded(corners: [Position]) -> Text {
  corners.map(at => "{at.x.to_fixed(0)},{at.y.to_fixed(0)}").join(" ")
}

fn main() {
  layouts = plan(field, panels)
  for layout in layouts {
    tenths = (layout.angle() * 10.0).round() / 10.0
    Log.line("{layout.unit_count} panels in {layout.row_count()} rows at {tenths} degrees")
  }

  if layouts.first() is some(best) { Console.print(drawing(field, best).text()) }
}
