// Fits regular rows of identical units inside an irregular outline with obstacles.
//
// Coordinates and lengths are whole numbers in one unit of your choice, such as millimeters.

pub module

import ./core/frame
import ./core/layout
import ./core/search as searching { check_search, ranked_layouts }
import ./core/site as sites { check_rules, check_site }

pub type Point = sites.Point
pub type Obstacle = sites.Obstacle
pub type Site = sites.Site
pub type Aisles = sites.Aisles
pub type Rules = sites.Rules
pub type Search = searching.Search

pub type Layout = layout.Layout
pub type Unit = layout.Unit
pub type Position = frame.Position

pub type Problem = sites.Problem
pub type OutOfRange = sites.OutOfRange
pub type Ring = sites.Ring

// Returns the best layout in each of the best directions, with the most units first. The list is
// empty if no candidate holds any units.
pub fn plan(site: Site, rules: Rules, search: Search = Search {}) -> List<Layout> fails Problem {
  check_site(site)
  check_rules(rules)
  check_search(search)
  ranked_layouts(site, rules, search)
}
