// On a site made of boxes, every unit lands on whole numbers. So a model that works on squared
// paper can say exactly what `plan` has to return: each direction, its offset and its count.
import random { Rng }
import rowfit { Aisles, Obstacle, Rules, Search, Site, plan }
import ./shapes { box, laps }

data Patch { left: Int, bottom: Int, right: Int, top: Int }

// The same patch, as rows that run straight up see it.
fn Patch.turned(self) -> Patch {
  Patch { left: @bottom, bottom: -@right, right: @top, top: -@left }
}

fn Patch.overlaps(self, other: Patch) -> Bool {
  @left < other.right and other.left < @right and @bottom < other.top and other.bottom < @top
}

// Tries every size of run at every position.
fn most_in_row(ground: Patch, sheds: [Patch], rules: Rules, bottom: Int) -> Int {
  aisle = max(rules.gap, rules.aisles?.width else 0)
  width = max(0, ground.right - ground.left)
  top = bottom + rules.depth
  var most_from = List.filled(width + aisle + 1, 0)

  // The most that can follow a run that ends here.
  var most_after = copy most_from
  for start in reverse 0..width {
    most_from[start] = most_from[start + 1]
    left = ground.left + start
    for size in rules.min_run..=(rules.aisles?.max_run else width) {
      end = start + size * rules.length + (size - 1) * rules.gap
      run = Patch { left, bottom, right: ground.left + end, top }
      if end > width or sheds.any(shed => shed.overlaps(run)) { break }
      most_from[start] = max(most_from[start], size + most_after[end])
    }

    path = Patch { left, bottom, right: left + aisle, top }
    is_blocked = rules.aisles is not none and sheds.any(shed => shed.overlaps(path))
    most_after[start] = if is_blocked { most_after[start + 1] } else { most_from[start + aisle] }
  }

  most_from[0]
}

data Outcome { angle: F64, offset: F64, count: Int }

// Tries every whole offset, and keeps the first of the best.
fn best_along(angle: F64, ground: Patch, sheds: [Patch], rules: Rules) -> Outcome {
  pitch = rules.depth + rules.row_gap
  var best = Outcome { angle, offset: 0.0, count: 0 }
  for offset in 0..pitch {
    var count = 0, bottom = ground.bottom + offset
    while bottom + rules.depth <= ground.top {
      count += most_in_row(ground, sheds, rules, bottom)
      bottom += pitch
    }

    if count > best.count { best = Outcome { angle, offset: F64(offset), count } }
  }

  best
}

fn random_shed(edit rng: Rng, largest: Int) -> Patch {
  (left, bottom) = (rng.below(30) - 3, rng.below(30) - 3)
  Patch { left, bottom, right: left + 1 + rng.below(largest), top: bottom + 1 + rng.below(largest) }
}

fn random_rules(edit rng: Rng) -> Rules {
  min_run = 1 + rng.below(3)
  aisles = Aisles { max_run: min_run + rng.below(3), width: 1 + rng.below(5) }
  Rules {
    length: 1 + rng.below(4),
    depth: 1 + rng.below(5),
    gap: rng.below(3),
    row_gap: rng.below(4),
    min_run,
    aisles: if rng.below(3) == 0 { none } else { aisles },
  }
}

test "a site of boxes gets exactly the layouts that squared paper gives" (seed: u64) {
  var rng = random.new(seed)
  (width, height, setback) = (10 + rng.below(20), 10 + rng.below(20), rng.below(3))

  // A few large sheds overlap, and many small ones cut the rows into many pieces.
  (count, largest) = each((rng.below(5), 14), (30, 2))
  sheds = List.filled_by(count, _ => random_shed(edit rng, largest))
  rules = random_rules(edit rng)

  ground = Patch { left: setback, bottom: setback, right: width - setback, top: height - setback }
  level = best_along(0.0, ground, sheds, rules)
  upright = best_along(90.0, ground.turned(), sheds.map(shed => shed.turned()), rules)
  by_side = if width >= height { [level, upright] } else { [upright, level] }
  expected = by_side.filter(best => best.count > 0).sorted_by(best => -best.count)

  obstacles = sheds.map(shed => {
    corners = laps(box(shed.left, shed.bottom, shed.right, shed.top), 1 + rng.below(2))
    Obstacle { corners: if rng.below(2) == 0 { corners } else { corners.reversed() } }
  })

  // The best offset always rests a row against some side, so it's found even with one slide.
  search = Search { slides: each(1, rules.depth + rules.row_gap) }
  layouts = plan(Site { outline: box(0, 0, width, height), setback, obstacles }, rules, search)
  found = layouts.map(layout => {
    Outcome { angle: layout.angle(), offset: layout.offset(), count: layout.unit_count }
  })

  expect found == expected
}
