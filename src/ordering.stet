// Puts a design's screens in order, or finds a cycle among them.
//
// Screens are numbered as their inks are, and the extra screen comes after them. It holds the
// region `split`, and is empty if that's none.
import graph
import ./design { Design, Overlap, RegionId }
import ./rules { demands_order, is_cycle }

// Overlaps that no order can satisfy. The lower region of each has the same ink as the upper region
// of the next, and the last leads back to the first.
pub data Cycle { overlaps: List<Overlap> }

pub data Order {
  screens: List<Size>,         // Every screen, first to last.
  flashes_before: List<Size>,  // For each screen's number, how many flashes come before it.
}

pub fn screen_of(design: Design, split: RegionId?, region: RegionId) -> Size {
  if split == region { design.inks.size } else { Int(design.regions[region].ink) }
}

// Puts each screen after those that it prints over, with as few flashes as there can be.
pub fn order_screens(design: Design, split: RegionId?) -> Order {
  claim if fails Cycle(cycle) { is_cycle(design, split, cycle.overlaps) }

  under = overlaps_under_each_screen(design, split)
  prints_over = graph.Graph.of(under, (edges, overlaps) => {
    for overlap in overlaps { edges.add(screen_of(design, split, overlap.lower)) }
  })

  bottom_up = prints_over.reverse_toposort() catch cycle {
    fail overlaps_along(design, split, under, cycle.nodes)
  }

  var screens = bottom_up.map(screen => Size(screen))
  flashes_before = count_flashes(design, split, under, screens)

  // The sort is stable, so screens with no flash between them stay in a valid order.
  screens.sort_by_int(screen => flashes_before[screen])
  Order { screens, flashes_before }
}

// Finds how many flashes have to come before each screen: the most that are needed along any chain
// of overlaps below it. Printing each screen that early lets one flash serve many overlaps.
fn count_flashes(
  design: Design,
  split: RegionId?,
  under: [List<Overlap>],
  bottom_up: [Size],
) -> List<Size> {
  var flashes_before = List.filled(under.size, Size(0))
  for screen in bottom_up {
    var most: Size = 0
    for overlap in under[screen] {
      before_lower = flashes_before[screen_of(design, split, overlap.lower)]
      most = max(most, if design.needs_flash(overlap) { before_lower + 1 } else { before_lower })
    }

    flashes_before[screen] = most
  }

  flashes_before
}

// Groups the overlaps that need an order by the screen of their upper region.
fn overlaps_under_each_screen(design: Design, split: RegionId?) -> List<List<Overlap>> {
  claim has_only_overlaps(design, split, result)

  var under = List.filled(design.inks.size + 1, List<Overlap>())
  for overlap in design.overlaps {
    if design.needs_order(overlap) { under[screen_of(design, split, overlap.upper)].push(overlap) }
  }

  under
}

spec fn has_only_overlaps(design: Design, split: RegionId?, under: [List<Overlap>]) -> Bool {
  under.size == design.inks.size + 1 and every screen, overlaps in under {
    every overlap in overlaps {
      design.overlaps.has(overlap)
        and demands_order(design, overlap)
        and screen_of(design, split, overlap.upper) == screen
    }
  }
}

// Explains a cycle of screens by an overlap from each screen to the next.
fn overlaps_along(
  design: Design,
  split: RegionId?,
  under: [List<Overlap>],
  screens: [u32],
) -> Cycle {
  require not screens.is_empty()
  proved require has_only_overlaps(design, split, under)
  claim is_cycle(design, split, result.overlaps)

  var overlaps = List<Overlap>()
  for at, screen in screens {
    invariant overlaps.size == at
    invariant every overlap in overlaps {
      design.overlaps.has(overlap) and demands_order(design, overlap)
    }

    invariant every i in 0..at {
      screen_of(design, split, overlaps[i].upper) == screens[i]
        and screen_of(design, split, overlaps[i].lower)
          == screens[if i + 1 == screens.size { 0 } else { i + 1 }]
    }

    next = screens[if at + 1 == screens.size { 0 } else { at + 1 }]
    link = under[screen].first_where(overlap => screen_of(design, split, overlap.lower) == next)
    overlaps.push(link else panic("each edge of the graph came from an overlap"))
  }

  Cycle { overlaps }
}
