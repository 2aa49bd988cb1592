// Plans the printing of a design, and splits one region if that resolves its cycles.
part proofs/planner

import ./design { Design, InkId, RegionId }
import ./ordering {
  Cycle, Order, find_stretches, has_exact_flashes, holds_back, is_valid_order, order_screens,
  screen_of,
}
import ./rules {
  cycle_is_unprintable, flashes_in, has_flash, is_cycle, is_in_listed_order, is_needed_flash,
  is_printed, is_sound_screen, is_unprintable, lists_splittable, may_split, names_region, prints,
  prints_design, prints_earliest, relies_on_flash, step_of, takes_flashes, wastes_no_flash,
}

pub data Screen { ink: InkId, regions: List<RegionId> }
pub type Step = screen(Screen) | flash

pub data Plan {
  steps: List<Step>,
  split: RegionId?,  // The region that was moved onto an extra screen.
}

pub data Refusal {
  cycle: Cycle,
  tried: List<RegionId>,  // The cycle's splittable regions. Moving any one still leaves a cycle.
}

// A split that leaves no cycle.
data Split { region: RegionId, flashes_before: List<Size>, flash_count: Size }

pub fn Plan.screen_count(self) -> Size { @steps.count(step => step is :screen(_)) }
pub fn Plan.flash_count(self) -> Size { @steps.count(step => step is :flash) }

// Returns the steps that print a design, or fails with a Refusal.
pub fn plan(design: Design) -> Plan {
  // Each region is printed once, with the right ink on top and every flash that's demanded.
  claim if succeeds { prints_design(design, result.split, result.steps) }

  // No flash is first, last, repeated or of no use to any overlap, and no other order needs fewer.
  claim if succeeds { wastes_no_flash(design, result.steps) }
  claim if succeeds {
    takes_flashes(design, result.split, flashes_in(result.steps))
  }

  // No screen waits for a flash that it could have come before.
  claim if succeeds { prints_earliest(design, result.split, result.steps) }

  // A split is a last resort, and only moves a region that's marked for it.
  claim if succeeds and result.split is some(region) {
    may_split(design, region) and is_unprintable(design, none)
  }

  // No other split needs fewer flashes, and one of a region that's listed earlier needs more.
  claim if succeeds and result.split is some(region) {
    every id: RegionId {
      if may_split(design, id) {
        takes_flashes(design, id, flashes_in(result.steps) + Int(Int(id) < Int(region)))
      }
    }
  }

  // A refusal shows a real cycle, and no split that's allowed would have helped.
  claim if fails Refusal(refusal) { is_cycle(design, none, refusal.cycle.overlaps) }
  claim if fails {
    is_unprintable(design, none) and every id: RegionId {
      if may_split(design, id) { is_unprintable(design, id) }
    }
  }

  // It names as tried each splittable region of that cycle, and no other.
  claim if fails Refusal(refusal) {
    lists_splittable(design, refusal.cycle.overlaps, refusal.tried)
  }

  flashes_before = find_stretches(design, none) catch cycle {
    tried = splittable_regions(design, cycle)
    prove every id: RegionId {
      if may_split(design, id) and not tried.has(id) { is_unprintable(design, id) }
    } by {
      cycle_is_unprintable(design, id, cycle.overlaps)
    }

    return best_split(design, tried) else fail Refusal { cycle, tried }
  }

  plan_with(design, none, flashes_before)
}

// Moving a region that the cycle doesn't name leaves it intact, so only these are worth trying.
fn splittable_regions(design: Design, cycle: Cycle) -> List<RegionId> {
  claim lists_splittable(design, cycle.overlaps, result)

  var named = Set<RegionId>()
  for at, overlap in cycle.overlaps {
    invariant every id: RegionId { named.has(id) == names_region(cycle.overlaps[..at], id) }

    named.add(overlap.upper)
    named.add(overlap.lower)
  }

  var regions = List<RegionId>()
  for id: RegionId, region in design.regions {
    invariant is_in_listed_order(regions)
    invariant every done: RegionId {
      regions.has(done) == (Int(done) < Int(id) and may_split(design, done) and named.has(done))
    }

    if region.is_splittable and named.has(id) { regions.push(id) }
  }

  regions
}

// Of the splits that leave no cycle, takes the first that needs the fewest flashes.
fn best_split(design: Design, candidates: [RegionId]) -> Plan? {
  proved require is_in_listed_order(candidates)
  claim if result is some(chosen) { chosen.split is some(region) and candidates.has(region) }
  claim if result is some(chosen) { is_good_plan(design, chosen) }
  claim if result is some(chosen) and chosen.split is some(region) {
    is_best_of(design, candidates, region, flashes_in(chosen.steps))
  }

  claim if result is none {
    every region in candidates { is_unprintable(design, region) }
  }

  var best: Split? = none
  for at, region in candidates {
    invariant if best is none {
      every done in candidates[..at] { is_unprintable(design, done) }
    }

    invariant if best is some(chosen) {
      candidates[..at].has(chosen.region)
        and is_best_of(design, candidates[..at], chosen.region, chosen.flash_count)
        and chosen.flash_count == (chosen.flashes_before.max() else 0)
        and has_exact_flashes(design, chosen.region, chosen.flashes_before)
    }

    flashes_before = find_stretches(design, region) catch _ { continue }
    flash_count = flashes_before.max() else 0
    proof exact_flashes_are_fewest(design, region, flashes_before)
    if best is some(earlier) and earlier.flash_count <= flash_count { continue }
    best = Split { region, flashes_before, flash_count }
  }

  winner = try best
  plan_with(design, winner.region, winner.flashes_before)
}

fn plan_with(design: Design, split: RegionId?, flashes_before: [Size]) -> Plan {
  proved require has_exact_flashes(design, split, flashes_before)
  claim result.split == split and is_good_plan(design, result)
  claim flashes_in(result.steps) <= (flashes_before.max() else 0)

  steps = steps_for(design, split, order_screens(design, split, flashes_before))
  proof exact_flashes_are_earliest(design, split, flashes_before, steps)
  proof exact_flashes_are_fewest(design, split, flashes_before)
  proof last_screen_has_every_flash(design, split, flashes_before, steps)
  prove every at in 0..steps.size {
    if steps[at] is :flash { is_needed_flash(design, steps, at) }
  } by {
    exact_flash_is_needed(design, split, flashes_before, steps, at)
  }

  Plan { steps, split }
}

fn steps_for(design: Design, split: RegionId?, order: Order) -> List<Step> {
  proved require is_valid_order(design, split, order)
  claim prints_design(design, split, result)
  claim keeps_stretches(design, split, order.flashes_before, result)
  claim not ends_with_flash(result)

  regions_on = regions_on_each_screen(design, split)
  var steps = List<Step>(), flashes = 0
  for at, screen in order.screens {
    invariant follows(design, split, order, steps, at, flashes)
    invariant every done in order.screens[..at] {
      every region in regions_on[done] {
        any step in steps { prints(step, region) }
      }
    }

    invariant flashes == flashes_in(steps)
    invariant keeps_stretches(design, split, order.flashes_before, steps)
    invariant not ends_with_flash(steps)
    invariant every later in order.screens[at..] { flashes <= order.flashes_before[later] }

    regions = regions_on[screen]
    first = regions.first() else continue  // An empty screen isn't printed.
    while flashes < order.flashes_before[screen] {
      invariant follows(design, split, order, steps, at, flashes)
      invariant flashes == flashes_in(steps)
      invariant keeps_stretches(design, split, order.flashes_before, steps)
      invariant flashes <= order.flashes_before[screen]
      invariant every done in order.screens[..at] {
        every region in regions_on[done] {
          any step in steps { prints(step, region) }
        }
      }

      steps.push(:flash)
      flashes += 1
    }

    steps.push(:screen(Screen { ink: design.regions[first].ink, regions }))
  }

  prove every region: RegionId {
    if Int(region) < design.regions.size {
      screen = screen_of(design, split, region)
      order.screens.has(screen) and regions_on[screen].has(region)
    }
  }

  steps
}

fn regions_on_each_screen(design: Design, split: RegionId?) -> List<List<RegionId>> {
  claim result.size == design.inks.size + 1
  claim every regions in result { regions.all_distinct(region => region) }
  claim every screen in 0..result.size, region: RegionId {
    result[screen].has(region)
      == (Int(region) < design.regions.size and screen_of(design, split, region) == screen)
  }

  var regions_on = List.filled(design.inks.size + 1, List<RegionId>())
  for region: RegionId, _ in design.regions {
    invariant every screen in 0..regions_on.size, done: RegionId {
      regions_on[screen].has(done)
        == (Int(done) < Int(region) and screen_of(design, split, done) == screen)
    }

    regions_on[screen_of(design, split, region)].push(region)
  }

  regions_on
}
