// The geometry behind the claims in edges.stet.

part of edges

proof fn products_keep_order(a: Int, b: Int, larger_a: Int, larger_b: Int) {
  require 0 <= a <= larger_a and 0 <= b <= larger_b
  claim a * b <= larger_a * larger_b
}

proof fn roots_keep_order(a: Int, b: Int) {
  require b >= 0 and a * a <= b * b
  claim a <= b
}

// A step no longer than `reach` goes no farther than that in any one direction (Cauchy-Schwarz).
proof fn projection_is_shorter(nu: Int, nv: Int, length: Int, du: Int, dv: Int, reach: Int) {
  require length >= 0 and nu * nu + nv * nv <= length * length
  require reach >= 0 and du * du + dv * dv <= reach * reach
  claim nu * du + nv * dv <= length * reach

  along = nu * du + nv * dv
  across = nu * dv - nv * du

  // This identity is the heart of the proof.
  prove along * along + across * across == (nu * nu + nv * nv) * (du * du + dv * dv)
  products_keep_order(nu * nu + nv * nv, du * du + dv * dv, length * length, reach * reach)
  prove across * across >= 0
  roots_keep_order(along, length * reach)
}

// If both ends of an edge are behind a line, whatever is too close to it is at most the clearance
// past that line.
proof fn stays_near_ends(
  side: Side,
  strip: Strip,
  nu: Int,
  nv: Int,
  length: Int,
  line: Int,
  probe: Probe,
) {
  require length >= 0 and nu * nu + nv * nv <= length * length
  require nu * side.from_u + nv * side.from_v + side.clearance * length <= line
  require nu * side.to_u + nv * side.to_v + side.clearance * length <= line
  require side.clearance >= 0 and side.is_too_close(probe, strip)
  claim nu * probe.u + nv * probe.v <= line * probe.scale()

  du = probe.u - (probe.from_weight * side.from_u + probe.to_weight * side.to_u)
  dv = probe.v - (probe.from_weight * side.from_v + probe.to_weight * side.to_v)
  projection_is_shorter(nu, nv, length, du, dv, side.clearance * probe.scale())
}

// Within the strip, such a line is farthest right at one of the strip's sides, which gives a limit.
proof fn stays_behind_line(
  side: Side,
  strip: Strip,
  normal: Normal,
  line: Int,
  numerator: Int,
  probe: Probe,
) {
  require normal.u > 0 and side.clearance >= 0 and side.is_too_close(probe, strip)
  require normal.u * side.from_u + normal.v * side.from_v + side.clearance * normal.length <= line
  require normal.u * side.to_u + normal.v * side.to_v + side.clearance * normal.length <= line
  require line == numerator + normal.v * (if normal.v > 0 { strip.bottom } else { strip.top })
  claim probe.u * normal.u <= numerator * probe.scale()

  nearest = if normal.v > 0 { strip.bottom } else { strip.top }
  stays_near_ends(side, strip, normal.u, normal.v, normal.length, line, probe)
  prove normal.v * nearest * probe.scale() <= normal.v * probe.v
}

// Whatever is too close to an edge is within its clearance of the box around it.
proof fn stays_within_clearance(side: Side, strip: Strip) {
  require side.clearance >= 0
  claim every probe: Probe {
    if side.is_too_close(probe, strip) {
      probe.u <= (max(side.from_u, side.to_u) + side.clearance) * probe.scale()
        and strip.bottom < max(side.from_v, side.to_v) + side.clearance
        and min(side.from_v, side.to_v) - side.clearance < strip.top
    }
  } by {
    stays_near_ends(side, strip, 1, 0, 1, max(side.from_u, side.to_u) + side.clearance, probe)
    stays_near_ends(side, strip, 0, 1, 1, max(side.from_v, side.to_v) + side.clearance, probe)
    stays_near_ends(side, strip, 0, -1, 1, side.clearance - min(side.from_v, side.to_v), probe)
  }
}

proof fn mirror_keeps_distances(side: Side, strip: Strip) {
  claim every probe: Probe {
    if side.is_too_close(probe, strip) {
      Side { ..side, from_u: -side.from_u, to_u: -side.to_u }.is_too_close(
        Probe { ..probe, u: -probe.u },
        strip,
      )
    }
  }
}

proof fn clear_outside_span(side: Side, blocked: Span?, strip: Strip, free: Span) {
  spec left = free.start.exact()
  spec right = free.end.exact()

  require side.is_confined_to(blocked, strip)
  require if blocked is some(span) { span.misses(free) }

  claim side.is_clear_of(left, right, strip)

  prove every probe: Probe {
    if probe.is_between(left, right) { not side.is_too_close(probe, strip) }
  } by {
    if blocked is some(span) {
      beyond_both(span.end.exact(), left, probe.u, probe.scale())
      beyond_both(right, span.start.exact(), probe.u, probe.scale())
    }
  }
}

pub proof fn part_is_clear(
  side: Side,
  strip: Strip,
  start: Fraction,
  end: Fraction,
  left: Fraction,
  right: Fraction,
) {
  require start.is_at_most(left) and right.is_at_most(end)
  claim if side.is_clear_of(start, end, strip) { side.is_clear_of(left, right, strip) }

  prove every probe: Probe {
    if probe.scale() > 0 and probe.is_between(left, right) { probe.is_between(start, end) }
  } by {
    beyond_both(start, left, probe.u, probe.scale())
    beyond_both(right, end, probe.u, probe.scale())
  }
}

pub proof fn clear_when_distant(side: Side, strip: Strip, left: Fraction, right: Fraction) {
  require side.clearance >= 0
  claim if max(side.from_v, side.to_v) + side.clearance <= strip.bottom
      or strip.top <= min(side.from_v, side.to_v) - side.clearance {
    side.is_clear_of(left, right, strip)
  }

  stays_within_clearance(side, strip)
}

// A side passes through a strip just if it has an end before the strip's far edge, and one past its
// near edge.
pub proof fn passes_by_ends(side: Side, left: Fraction, right: Fraction) {
  spec low = min(side.from_u, side.to_u)
  spec high = max(side.from_u, side.to_u)

  require left.whole + 2 <= right.whole

  claim side.passes_between(left, right) == (right.is_right_of(low, 1) and left.is_left_of(high, 1))

  prove every probe: Probe {
    if side.has_point_at(probe) and probe.is_between(left, right) {
      right.is_right_of(low, 1) and left.is_left_of(high, 1)
    }
  } by {
    prove low * probe.scale() <= probe.u <= high * probe.scale()
  }

  // This is the point of the side that's nearest to a whole number within the strip.
  u = min(max(left.whole + 1, low), high)
  (from_weight, to_weight) = if low == high {
    (1, 0)
  } else {
    ((side.to_u - u).abs(), (u - side.from_u).abs())
  }

  nearest = Probe { from_weight, to_weight, u: u * (from_weight + to_weight), v: 0 }
  if right.is_right_of(low, 1) and left.is_left_of(high, 1) {
    prove left.is_left_of(u, 1) and right.is_right_of(u, 1)
    prove nearest.is_between(left, right)
  }
}
