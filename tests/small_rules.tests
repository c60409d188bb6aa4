// Random rules whose lengths are small enough for a model to try every position.
import random { Rng }
import rowfit { Aisles, Rules }

// No size or gap is more than it is in `largest`.
pub fn random_rules(edit rng: Rng, largest: Rules) -> Rules {
  min_run = 1 + rng.below(3)
  aisles = Aisles { max_run: min_run + rng.below(3), width: 1 + rng.below(5) }
  Rules {
    length: 1 + rng.below(largest.length),
    depth: 1 + rng.below(largest.depth),
    gap: rng.below(largest.gap + 1),
    row_gap: rng.below(largest.row_gap + 1),
    min_run,
    aisles: if rng.below(3) == 0 { none } else { aisles },
  }
}
