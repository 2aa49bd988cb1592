// The rules in NOTES.md, as terms for the claims. They are written from the spec, and call none of
// the code that they judge.
import ./design { Design, Overlap, RegionId }
import ./planner { Screen, Step }

pub spec fn is_same_ink(design: Design, a: RegionId, b: RegionId) -> Bool {
  design.regions[a].ink == design.regions[b].ink
}

pub spec fn demands_flash(design: Design, overlap: Overlap) -> Bool {
  upper = design.inks[design.regions[overlap.upper].ink]
  lower = design.inks[design.regions[overlap.lower].ink]
  every opacity in upper.onto_wet { opacity != lower.opacity }
}

pub spec fn demands_order(design: Design, overlap: Overlap) -> Bool {
  demands_flash(design, overlap) or not is_same_ink(design, overlap.upper, overlap.lower)
}

pub spec fn may_split(design: Design, region: RegionId) -> Bool {
  Int(region) < design.regions.size and design.regions[region].is_splittable
}

// Whether two regions belong on one screen, when `split` has a screen to itself.
pub spec fn share_screen(design: Design, split: RegionId?, a: RegionId, b: RegionId) -> Bool {
  a == b or (is_same_ink(design, a, b) and split != a and split != b)
}

pub spec fn prints(step: Step, region: RegionId) -> Bool {
  step is :screen(screen) and screen.regions.has(region)
}

pub spec fn has_flash(steps: [Step], from: Int, to: Int) -> Bool {
  any between in from..to { steps[between] is :flash }
}

// Whether a screen has regions, none of them twice, and all of the screen's ink.
pub spec fn is_sound_screen(design: Design, screen: Screen) -> Bool {
  not screen.regions.is_empty()
    and screen.regions.all_distinct(region => region)
    and every region in screen.regions {
      Int(region) < design.regions.size and design.regions[region].ink == screen.ink
    }
}

// Whether each region is printed in its own ink, by one step, with those that share its screen.
pub spec fn prints_each_region(design: Design, split: RegionId?, steps: [Step]) -> Bool {
  every step in steps {
    if step is :screen(screen) { is_sound_screen(design, screen) }
  }
    and every region: RegionId {
      if Int(region) < design.regions.size {
        any step in steps { prints(step, region) }
      }
    }
    and every i in 0..steps.size, j in 0..steps.size, a: RegionId, b: RegionId {
      if prints(steps[i], a) and prints(steps[j], b) {
        (i == j) == share_screen(design, split, a, b)
      }
    }
}

// Whether the upper ink ends up on top, and goes onto dry ink if it has to.
pub spec fn prints_overlap(design: Design, steps: [Step], overlap: Overlap) -> Bool {
  every lower in 0..steps.size, upper in 0..steps.size {
    if prints(steps[lower], overlap.lower) and prints(steps[upper], overlap.upper) {
      (lower < upper or is_same_ink(design, overlap.upper, overlap.lower))
        and (has_flash(steps, lower, upper) or not demands_flash(design, overlap))
    }
  }
}

pub spec fn prints_design(design: Design, split: RegionId?, steps: [Step]) -> Bool {
  prints_each_region(design, split, steps)
    and every overlap in design.overlaps { prints_overlap(design, steps, overlap) }
}

pub spec fn flashes_in(steps: [Step]) -> Int { steps.count(step => step is :flash) }

// Whether an overlap demands a flash, and has none between its layers apart from step `at`.
pub spec fn relies_on_flash(design: Design, steps: [Step], overlap: Overlap, at: Int) -> Bool {
  demands_flash(design, overlap)
    and any lower in 0..at {
      prints(steps[lower], overlap.lower) and not has_flash(steps, lower, at)
    }
    and any upper in at + 1..steps.size {
      prints(steps[upper], overlap.upper) and not has_flash(steps, at + 1, upper)
    }
}

// Whether step `at` comes right between two screens, and an overlap would be spoiled without it.
pub spec fn is_needed_flash(design: Design, steps: [Step], at: Int) -> Bool {
  0 < at < steps.size - 1
    and steps[at - 1] is :screen(_)
    and steps[at + 1] is :screen(_)
    and any overlap in design.overlaps { relies_on_flash(design, steps, overlap, at) }
}

pub spec fn wastes_no_flash(design: Design, steps: [Step]) -> Bool {
  every at in 0..steps.size {
    if steps[at] is :flash { is_needed_flash(design, steps, at) }
  }
}

// Whether all steps that print the design have at least `count` flashes.
pub spec fn takes_flashes(design: Design, split: RegionId?, count: Int) -> Bool {
  every steps: List<Step> {
    if prints_design(design, split, steps) { count <= flashes_in(steps) }
  }
}

// Whether no other steps that print the design have fewer flashes before any one region.
pub spec fn prints_earliest(design: Design, split: RegionId?, steps: [Step]) -> Bool {
  every other: List<Step> {
    if prints_design(design, split, other) {
      every i in 0..steps.size, j in 0..other.size, region: RegionId {
        if prints(steps[i], region) and prints(other[j], region) {
          flashes_in(steps[..i]) <= flashes_in(other[..j])
        }
      }
    }
  }
}

// Whether these overlaps lead from a screen, down through others, back to that screen.
pub spec fn is_cycle(design: Design, split: RegionId?, overlaps: [Overlap]) -> Bool {
  overlaps.size > 0
    and every overlap in overlaps {
      design.overlaps.has(overlap) and demands_order(design, overlap)
    }
    and every i in 1..overlaps.size {
      share_screen(design, split, overlaps[i - 1].lower, overlaps[i].upper)
    }
    and share_screen(design, split, overlaps[overlaps.size - 1].lower, overlaps[0].upper)
}

pub spec fn names_region(overlaps: [Overlap], region: RegionId) -> Bool {
  any overlap in overlaps { overlap.upper == region or overlap.lower == region }
}

// Whether these regions are in the design's order, with none twice.
pub spec fn is_in_listed_order(regions: [RegionId]) -> Bool {
  every j in 0..regions.size, i in 0..j { Int(regions[i]) < Int(regions[j]) }
}

// Whether `regions` lists just the splittable regions that these overlaps name.
pub spec fn lists_splittable(design: Design, overlaps: [Overlap], regions: [RegionId]) -> Bool {
  is_in_listed_order(regions) and every id: RegionId {
    regions.has(id) == (may_split(design, id) and names_region(overlaps, id))
  }
}

// Whether no steps at all print the design, when `split` has a screen to itself.
pub spec fn is_unprintable(design: Design, split: RegionId?) -> Bool {
  every steps: List<Step> { not prints_design(design, split, steps) }
}

pub proof fn cycle_is_unprintable(design: Design, split: RegionId?, overlaps: [Overlap]) {
  require is_cycle(design, split, overlaps)
  claim is_unprintable(design, split)

  prove every steps: List<Step> { not prints_design(design, split, steps) } by {
    if prints_design(design, split, steps) {
      cycle_runs_backward(design, split, overlaps, steps, overlaps.size - 1)
    }
  }
}

pub spec fn step_of(steps: [Step], region: RegionId) -> Int {
  steps.find_where(step => prints(step, region)) else -1
}

pub proof fn is_printed(design: Design, split: RegionId?, steps: [Step], region: RegionId) {
  require prints_each_region(design, split, steps), Int(region) < design.regions.size
  claim 0 <= step_of(steps, region) < steps.size and prints(steps[step_of(steps, region)], region)
}

// Each overlap of a cycle leads to an earlier step, so the cycle can't close.
proof fn cycle_runs_backward(
  design: Design,
  split: RegionId?,
  overlaps: [Overlap],
  steps: [Step],
  at: Int,
) {
  require is_cycle(design, split, overlaps), prints_design(design, split, steps)
  require 0 <= at < overlaps.size
  claim step_of(steps, overlaps[at].lower) < step_of(steps, overlaps[0].upper)

  is_printed(design, split, steps, overlaps[at].upper)
  is_printed(design, split, steps, overlaps[at].lower)
  if at > 0 {
    is_printed(design, split, steps, overlaps[at - 1].lower)
    cycle_runs_backward(design, split, overlaps, steps, at - 1)
  }
}
