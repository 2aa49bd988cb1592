// Puts a design's screens in order, or finds a cycle among them.
//
// Screens are numbered as their inks are, and the extra screen comes after them. It holds the
// region `split`, and is empty if that's none.
part proofs/ordering

import graph
import ./design { Design, Overlap, RegionId }
import ./rules { cycle_is_unprintable, demands_flash, demands_order, is_cycle, is_unprintable }

// Overlaps that no order can satisfy. The lower region of each has the same ink as the upper region
// of the next, and the last leads back to the first.
pub data Cycle { overlaps: List<Overlap> }

pub data Order {
  screens: List<Size>,         // Every screen, first to last.
  flashes_before: List<Size>,  // For each screen's number, how many flashes come before it.
}

type Edge = (Int, Int)  // A screen, and one that it prints over.

pub fn screen_of(design: Design, split: RegionId?, region: RegionId) -> Size {
  if split == region { design.inks.size } else { Int(design.regions[region].ink) }
}

// Whether having this many flashes before each screen is enough for every overlap.
pub spec fn has_enough_flashes(design: Design, split: RegionId?, flashes_before: [Size]) -> Bool {
  flashes_before.size == design.inks.size + 1 and every overlap in design.overlaps {
    if demands_order(design, overlap) { has_flashes_for(design, split, flashes_before, overlap) }
  }
}

// Whether this overlap accounts for all the flashes before `screen`.
pub spec fn holds_back(
  design: Design,
  split: RegionId?,
  flashes_before: [Size],
  overlap: Overlap,
  screen: Int,
) -> Bool {
  demands_order(design, overlap)
    and screen_of(design, split, overlap.upper) == screen
    and flashes_before[screen]
      == flashes_before[screen_of(design, split, overlap.lower)]
        + Int(demands_flash(design, overlap))
}

// Whether each screen that comes after a flash has an overlap that holds it back there.
pub spec fn has_no_slack(design: Design, split: RegionId?, flashes_before: [Size]) -> Bool {
  every screen in 0..flashes_before.size {
    flashes_before[screen] == 0 or any overlap in design.overlaps {
      holds_back(design, split, flashes_before, overlap, screen)
    }
  }
}

// Whether each screen has the flashes before it that its overlaps demand, and no more.
pub spec fn has_exact_flashes(design: Design, split: RegionId?, flashes_before: [Size]) -> Bool {
  has_enough_flashes(design, split, flashes_before) and has_no_slack(design, split, flashes_before)
}

// Whether printing in this order, with these flashes, satisfies every overlap.
pub spec fn is_valid_order(design: Design, split: RegionId?, order: Order) -> Bool {
  is_bottom_up(design, split, order.screens)
    and has_enough_flashes(design, split, order.flashes_before)
    and order.screens.sorted((a, b) => order.flashes_before[a] < order.flashes_before[b])
}

// Returns how many flashes have to come before each screen, or fails with a Cycle.
pub fn find_stretches(design: Design, split: RegionId?) -> List<Size> {
  claim if succeeds { has_exact_flashes(design, split, result) }
  claim if fails Cycle(cycle) { is_cycle(design, split, cycle.overlaps) }
  claim if fails { is_unprintable(design, split) }

  under = overlaps_under_each_screen(design, split)
  bottom_up = sort_bottom_up(under.size, edges_for(design, split)) catch cycle {
    found = overlaps_along(design, split, under, cycle.nodes)
    proof cycle_is_unprintable(design, split, found.overlaps)
    fail found
  }

  count_flashes(design, split, under, bottom_up)
}

// Puts each screen after those that it prints over, given the answer of `find_stretches`.
pub fn order_screens(design: Design, split: RegionId?, flashes_before: [Size]) -> Order {
  proved require has_enough_flashes(design, split, flashes_before)
  claim is_valid_order(design, split, result) and result.flashes_before == flashes_before

  Order { screens: sort_by_stretch(edges_for(design, split), flashes_before), flashes_before }
}

// Lists the screens of each stretch between flashes in turn. Those of one stretch are taken by
// number, and each brings ahead of it the ones in that stretch that it prints over, again by
// number.
fn sort_by_stretch(edges: [Edge], flashes_before: [Size]) -> List<Size> {
  proved require every edge in edges {
    0 <= edge.0 < flashes_before.size
      and 0 <= edge.1 < flashes_before.size
      and flashes_before[edge.1] <= flashes_before[edge.0]
  }

  claim satisfies_edges(flashes_before.size, edges, result)
  claim result.sorted((a, b) => flashes_before[a] < flashes_before[b])

  var wet_edges = edges.filter(edge => flashes_before[edge.0] == flashes_before[edge.1])
  wet_edges.sort_by_int(edge => edge.1)
  var screens = sort_bottom_up(flashes_before.size, wet_edges) catch _ {
    panic("leaving edges out can't make a cycle")
  }

  // The sort is stable, so screens with no flash between them stay in that order.
  screens.sort_by_int(screen => flashes_before[screen])
  screens
}

// Searches depth first, from each screen by number, and follows the edges in the order given. The
// graph library doesn't promise that order, so the tests check it.
fn sort_bottom_up(screen_count: Size, edges: [Edge]) -> List<Size> {
  claim if succeeds { satisfies_edges(screen_count, edges, result) }

  prints_over = graph.Graph.from_edges(screen_count, edges)
    else panic("a design has fewer than 2^30 inks and overlaps")
  screens = prints_over.reverse_toposort().map(screen => Size(screen))

  // Every screen is there, and there's no room for one to be there twice.
  proof pigeonhole(range_list(0, screen_count), screen => screen, screens)
  prove every edge in edges {
    every j in 0..screens.size {
      if screens[j] == edge.0 {
        any i in 0..j { screens[i] == edge.1 }
      }
    }
  }

  screens
}

// Returns an edge for each overlap that needs an order.
fn edges_for(design: Design, split: RegionId?) -> List<Edge> {
  claim every overlap in design.overlaps {
    if demands_order(design, overlap) { result.has(edge_for(design, split, overlap)) }
  }

  claim every edge in result {
    any overlap in design.overlaps {
      demands_order(design, overlap) and edge == edge_for(design, split, overlap)
    }
  }

  design.overlaps
    .filter(overlap => design.needs_order(overlap))
    .map(overlap => edge_for(design, split, overlap))
}

fn edge_for(design: Design, split: RegionId?, overlap: Overlap) -> Edge {
  (screen_of(design, split, overlap.upper), screen_of(design, split, overlap.lower))
}

// Finds how many flashes have to come before each screen: the most that are needed along any chain
// of overlaps below it. Printing each screen that early lets one flash serve many overlaps.
fn count_flashes(
  design: Design,
  split: RegionId?,
  under: [List<Overlap>],
  bottom_up: [Size],
) -> List<Size> {
  proved require has_only_overlaps(design, split, under), has_all_overlaps(design, split, under)
  proved require is_bottom_up(design, split, bottom_up)
  claim has_exact_flashes(design, split, result)

  var flashes_before = List.filled(under.size, Size(0))
  for at, screen in bottom_up {
    invariant flashes_before.size == under.size
    invariant every other in 0..under.size {
      flashes_before[other] == 0
        or (any done in bottom_up[..at] { done == other } and any overlap in under[other] {
          holds_back(design, split, flashes_before, overlap, other)
        })
    }

    invariant every done in bottom_up[..at] {
      every overlap in under[done] { has_flashes_for(design, split, flashes_before, overlap) }
    }

    var most: Size = 0
    for next, overlap in under[screen] {
      invariant every done in under[screen][..next] {
        flashes_before[screen_of(design, split, done.lower)]
            + (if demands_flash(design, done) { 1 } else { 0 })
          <= most
      }

      invariant most == 0 or any done in under[screen][..next] {
        most
          == flashes_before[screen_of(design, split, done.lower)] + Int(demands_flash(design, done))
      }

      before_lower = flashes_before[screen_of(design, split, overlap.lower)]
      most = max(most, if design.needs_flash(overlap) { before_lower + 1 } else { before_lower })
    }

    flashes_before[screen] = most
  }

  prove every overlap in design.overlaps { bottom_up.has(screen_of(design, split, overlap.upper)) }

  flashes_before
}

// Groups the overlaps that need an order by the screen of their upper region.
fn overlaps_under_each_screen(design: Design, split: RegionId?) -> List<List<Overlap>> {
  claim has_only_overlaps(design, split, result) and has_all_overlaps(design, split, result)

  var under = List.filled(design.inks.size + 1, List<Overlap>())
  for overlap in design.overlaps {
    if design.needs_order(overlap) { under[screen_of(design, split, overlap.upper)].push(overlap) }
  }

  under
}

// Explains a cycle of screens by an overlap from each screen to the next.
fn overlaps_along(
  design: Design,
  split: RegionId?,
  under: [List<Overlap>],
  screens: [u32],
) -> Cycle {
  require not screens.is_empty()
  proved require has_only_overlaps(design, split, under)
  claim is_cycle(design, split, result.overlaps)

  var overlaps = List<Overlap>()
  for at, screen in screens {
    invariant overlaps.size == at
    invariant every overlap in overlaps {
      design.overlaps.has(overlap) and demands_order(design, overlap)
    }

    invariant every i in 0..at {
      screen_of(design, split, overlaps[i].upper) == screens[i]
        and screen_of(design, split, overlaps[i].lower)
          == screens[if i + 1 == screens.size { 0 } else { i + 1 }]
    }

    next = screens[if at + 1 == screens.size { 0 } else { at + 1 }]
    link = under[screen].first_where(overlap => screen_of(design, split, overlap.lower) == next)
    overlaps.push(link else panic("each edge of the graph came from an overlap"))
  }

  Cycle { overlaps }
}
