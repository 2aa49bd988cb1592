// Terms for the proofs of the ordering's steps.
part of ordering

// Whether `screens` has each screen once, and after all those that it prints over.
spec fn is_bottom_up(design: Design, split: RegionId?, screens: [Size]) -> Bool {
  every screen in screens { screen <= design.inks.size }
    and every screen in 0..=design.inks.size { screens.has(screen) }
    and screens.all_distinct(screen => screen)
    and every overlap in design.overlaps {
      every i in 0..screens.size, j in 0..screens.size {
        if demands_order(design, overlap)
            and screens[i] == screen_of(design, split, overlap.lower)
            and screens[j] == screen_of(design, split, overlap.upper) {
          i < j
        }
      }
    }
}

// The same, in terms of a graph's edges.
spec fn satisfies_edges(screen_count: Int, edges: [Edge], screens: [Size]) -> Bool {
  every screen in screens { screen < screen_count }
    and every screen in 0..screen_count {
      any listed in screens { listed == screen }
    }
    and screens.all_distinct(screen => screen)
    and every edge in edges {
      every i in 0..screens.size, j in 0..screens.size {
        if screens[i] == edge.1 and screens[j] == edge.0 { i < j }
      }
    }
}

// Whether the upper screen has at least the lower one's flashes, and one more if it demands one.
spec fn has_flashes_for(
  design: Design,
  split: RegionId?,
  flashes_before: [Size],
  overlap: Overlap,
) -> Bool {
  lower = flashes_before[screen_of(design, split, overlap.lower)]
  upper = flashes_before[screen_of(design, split, overlap.upper)]
  if demands_flash(design, overlap) { lower < upper } else { lower <= upper }
}

// Whether `under` only has overlaps that demand an order, each under its upper screen.
spec fn has_only_overlaps(design: Design, split: RegionId?, under: [List<Overlap>]) -> Bool {
  under.size == design.inks.size + 1 and every screen, overlaps in under {
    every overlap in overlaps {
      design.overlaps.has(overlap)
        and demands_order(design, overlap)
        and screen_of(design, split, overlap.upper) == screen
    }
  }
}

// Whether `under` has every overlap that demands an order.
spec fn has_all_overlaps(design: Design, split: RegionId?, under: [List<Overlap>]) -> Bool {
  every overlap in design.overlaps {
    if demands_order(design, overlap) {
      under[screen_of(design, split, overlap.upper)].has(overlap)
    }
  }
}
