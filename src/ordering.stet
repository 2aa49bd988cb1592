// Puts a design's screens in order, or finds a cycle among them.
//
// Screens are numbered as their inks are.
import graph
import ./design { Design, Overlap, RegionId }

// Overlaps that no order can satisfy. The lower region of each has the same ink as the upper region
// of the next, and the last leads back to the first.
pub data Cycle { overlaps: List<Overlap> }

pub fn screen_of(design: Design, region: RegionId) -> Size { Int(design.regions[region].ink) }

// Returns every screen, each after those that it prints over.
pub fn order_screens(design: Design) -> List<Size> {
  under = overlaps_under_each_screen(design)
  prints_over = graph.Graph.of(under, (edges, overlaps) => {
    for overlap in overlaps { edges.add(screen_of(design, overlap.lower)) }
  })

  order = prints_over.reverse_toposort() catch cycle {
    fail overlaps_along(design, under, cycle.nodes)
  }

  order.map(screen => Size(screen))
}

// Groups the overlaps that need an order by the screen of their upper region.
fn overlaps_under_each_screen(design: Design) -> List<List<Overlap>> {
  var under = List.filled(design.inks.size, List<Overlap>())
  for overlap in design.overlaps {
    if design.needs_order(overlap) { under[screen_of(design, overlap.upper)].push(overlap) }
  }

  under
}

// Explains a cycle of screens by an overlap from each screen to the next.
fn overlaps_along(design: Design, under: [List<Overlap>], screens: [u32]) -> Cycle {
  var overlaps = List<Overlap>()
  for at, screen in screens {
    next = screens[if at + 1 == screens.size { 0 } else { at + 1 }]
    link = under[screen].first_where(overlap => screen_of(design, overlap.lower) == next)
    overlaps.push(link else panic("each edge of the graph came from an overlap"))
  }

  Cycle { overlaps }
}
