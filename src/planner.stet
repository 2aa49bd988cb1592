// Plans the printing of a design, and splits one region if that resolves its cycles.
import ./design { Design, InkId, RegionId }
import ./ordering { Cycle, Order, order_screens, screen_of }

pub data Screen { ink: InkId, regions: List<RegionId> }
pub type Step = screen(Screen) | flash

pub data Plan {
  steps: List<Step>,
  split: RegionId?,  // The region that was moved onto an extra screen.
}

pub data Refusal {
  cycle: Cycle,
  tried: List<RegionId>,  // The cycle's splittable regions. Moving any one still leaves a cycle.
}

pub fn Plan.screen_count(self) -> Size { @steps.count(step => step is :screen(_)) }
pub fn Plan.flash_count(self) -> Size { @steps.count(step => step is :flash) }

// Returns the steps that print a design, or fails with a Refusal.
pub fn plan(design: Design) -> Plan {
  plan_with(design, none) catch cycle {
    tried = splittable_regions(design, cycle)
    best_split(design, tried) else fail Refusal { cycle, tried }
  }
}

// Moving a region that the cycle doesn't name leaves it intact, so only these are worth trying.
fn splittable_regions(design: Design, cycle: Cycle) -> List<RegionId> {
  var named = Set<RegionId>()
  for overlap in cycle.overlaps {
    named.add(overlap.upper)
    named.add(overlap.lower)
  }

  var regions = List<RegionId>()
  for id: RegionId, region in design.regions {
    if region.is_splittable and named.has(id) { regions.push(id) }
  }

  regions
}

// Of the splits that leave no cycle, takes the first that needs the fewest flashes.
fn best_split(design: Design, candidates: [RegionId]) -> Plan? {
  var best: Plan? = none
  for region in candidates {
    planned = plan_with(design, region) catch _ { continue }
    if best is some(earlier) and earlier.flash_count() <= planned.flash_count() { continue }
    best = planned
  }

  best
}

fn plan_with(design: Design, split: RegionId?) -> Plan {
  Plan { steps: steps_for(design, split, order_screens(design, split)), split }
}

fn steps_for(design: Design, split: RegionId?, order: Order) -> List<Step> {
  regions_on = regions_on_each_screen(design, split)
  var steps = List<Step>(), flashes = 0
  for screen in order.screens {
    regions = regions_on[screen]
    first = regions.first() else continue  // An empty screen isn't printed.
    while flashes < order.flashes_before[screen] {
      steps.push(:flash)
      flashes += 1
    }

    steps.push(:screen(Screen { ink: design.regions[first].ink, regions }))
  }

  steps
}

fn regions_on_each_screen(design: Design, split: RegionId?) -> List<List<RegionId>> {
  var regions_on = List.filled(design.inks.size + 1, List<RegionId>())
  for region: RegionId, _ in design.regions {
    regions_on[screen_of(design, split, region)].push(region)
  }

  regions_on
}
