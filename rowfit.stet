// Fits regular rows of identical units inside an irregular outline with obstacles.
//
// Coordinates and lengths are whole numbers in one unit of your choice, such as millimeters.

pub module

import ./core/frame as frames
import ./core/grid { Grid }
import ./core/layout as layouts { are_clear_if_asked, direction_of, has_allowed_runs, is_cut_from }
import ./core/search as searching {
  check_search, frames_for, is_accounted_for, is_ranked, is_tried, is_valid_search, most_in,
  ranked_layouts, score_of, settles_ties,
}
import ./core/site as sites {
  are_valid_rules, check_line, check_rules, check_site, check_size, is_too_large, is_valid_line,
  is_valid_site,
}

pub type Point = sites.Point
pub type Obstacle = sites.Obstacle
pub type Site = sites.Site
pub type Aisles = sites.Aisles
pub type Lanes = sites.Lanes
pub type Line = sites.Line
pub type Rules = sites.Rules
pub type Search = searching.Search

pub type Layout = layouts.Layout
pub type Unit = layouts.Unit
pub type Lane = layouts.Lane
pub type Position = frames.Position

pub type Problem = sites.Problem
pub type OutOfRange = sites.OutOfRange
pub type Ring = sites.Ring

// Returns the best layout in each of the best directions, with the most units first. The list is
// empty if no candidate holds any units.
pub fn plan(site: Site, rules: Rules, search: Search = Search {}) -> List<Layout> fails Problem {
  spec is_valid = is_valid_site(site)
    and are_valid_rules(rules)
    and is_valid_search(search)
    and if rules.aisles?.lanes?.line is some(line) { is_valid_line(line, site) }

  claim succeeds == (is_valid and not is_too_large(site, rules))

  // Any other refusal comes first.
  claim (fails :too_large(_)) == (is_valid and is_too_large(site, rules))

  claim if succeeds {
    every layout in result {
      layout.keeps(rules) and layout.fits(site) and layout.has_clear_aisles(site, rules)
    }
  }

  // The same holds of the units that the caller is given, by their own corners and numbers.
  claim if succeeds {
    every layout in result {
      if layout.units() returns units {
        layout.stands_on(site, units)
          and layout.spaces(units, rules)
          and layout.leaves_aisles(site, units, rules)
          and has_allowed_runs(units, rules)
      }
    }
  }

  // No unit stands in a lane, and each lane that's listed says truly whether it's blocked.
  claim if succeeds {
    every layout in result {
      layout.has_lanes_for(site, rules)
        and (if layout.units() returns units { layout.leaves_lanes_empty(units) })
        and if layout.lanes() returns lanes {
          layout.lists_lanes(site, lanes) and are_clear_if_asked(lanes, rules)
        }
    }
  }

  claim if succeeds and rules.aisles?.lanes?.line is some(line) {
    result.size <= 1 and every layout in result { layout.is_centered_on(line) }
  }

  // No layout holds more units than the cap.
  claim if succeeds and rules.max_units is some(cap) {
    every layout in result {
      layout.unit_count <= cap and if layout.units() returns units { units.size <= cap }
    }
  }

  // The cap only takes units off the end of what the same candidate holds with no cap.
  claim if succeeds {
    every layout in result {
      if Grid.new(site, Rules { ..rules, max_units: none }, direction_of(layout)) returns grid {
        is_cut_from(layout, grid, rules.max_units)
      }
    }
  }

  claim if succeeds { result.size <= search.keep and is_ranked(result) }

  // No direction, at any of its offsets and shifts, holds more than the first layout, unless that
  // candidate is passed over for a blocked lane.
  claim if succeeds {
    every frame in frames_for(site, rules, search) {
      if Grid.new(site, rules, frame) returns grid {
        every candidate: Layout {
          if is_tried(candidate, grid, search.slides, rules.max_units) {
            score_of(candidate) <= most_in(result)
          }
        }
      }
    }
  }

  // The later layouts are the next best, with each direction at its best offset and shift.
  claim if succeeds {
    frames = frames_for(site, rules, search)
    settles_ties(result, frames) and every frame in frames {
      if Grid.new(site, rules, frame) returns grid {
        every candidate: Layout {
          if is_tried(candidate, grid, search.slides, rules.max_units) {
            is_accounted_for(candidate, result, frames, search.keep)
          }
        }
      }
    }
  }

  check_site(site)
  check_rules(rules)
  if rules.aisles?.lanes?.line is some(line) { check_line(line, site) }
  check_search(search)
  check_size(site, rules)
  ranked_layouts(site, rules, search)
}
