// Terms and lemmas for the proofs of the planner.
part of planner

// What `plan` claims of a plan, apart from the choice of its split.
spec fn is_good_plan(design: Design, planned: Plan) -> Bool {
  prints_design(design, planned.split, planned.steps)
    and prints_earliest(design, planned.split, planned.steps)
    and wastes_no_flash(design, planned.steps)
    and takes_flashes(design, planned.split, flashes_in(planned.steps))
}

// Whether moving any candidate takes `count` flashes, or more if it's listed before `chosen`.
spec fn is_best_of(design: Design, candidates: [RegionId], chosen: RegionId, count: Int) -> Bool {
  every id in candidates {
    takes_flashes(design, id, count + Int(Int(id) < Int(chosen)))
  }
}

spec fn ends_with_flash(steps: [Step]) -> Bool {
  steps.size > 0 and steps[steps.size - 1] is :flash
}

// Whether `steps` follow the first `done` screens of an order, with `flashes` flashes so far.
spec fn follows(
  design: Design,
  split: RegionId?,
  order: Order,
  steps: [Step],
  done: Int,
  flashes: Int,
) -> Bool {
  every step in steps {
    if step is :screen(screen) { is_sound_screen(design, screen) }
  }
    and every i in 0..steps.size, a: RegionId {
      if prints(steps[i], a) {
        screen = screen_of(design, split, a)
        order.screens[..done].has(screen)
          and order.flashes_before[screen] <= flashes
          and (order.flashes_before[screen] == flashes or has_flash(steps, i, steps.size))
      }
    }
    and every i in 0..steps.size, j in 0..steps.size, a: RegionId, b: RegionId {
      if prints(steps[i], a) and prints(steps[j], b) {
        first = screen_of(design, split, a)
        second = screen_of(design, split, b)
        (i == j) == (first == second)
          and (i >= j or appears_before(order.screens, first, second))
          and (order.flashes_before[first] >= order.flashes_before[second]
            or has_flash(steps, i, j))
      }
    }
}

// Whether each screen in `steps` comes after as many flashes as `flashes_before` says.
spec fn keeps_stretches(
  design: Design,
  split: RegionId?,
  flashes_before: [Size],
  steps: [Step],
) -> Bool {
  every at in 0..steps.size, region: RegionId {
    if prints(steps[at], region) {
      flashes_in(steps[..at]) == flashes_before[screen_of(design, split, region)]
    }
  }
}

// The count of flashes so far never falls, and rises just where there's a flash.
proof fn flashes_add_up(steps: [Step], from: Int, to: Int) {
  require 0 <= from <= to <= steps.size
  claim flashes_in(steps[..from]) <= flashes_in(steps[..to])
  claim has_flash(steps, from, to) == (flashes_in(steps[..from]) < flashes_in(steps[..to]))

  if from < to { flashes_add_up(steps, from, to - 1) }
}

// In any steps that print the design, a region waits for at least its screen's flashes. The proof
// follows the overlaps that hold it back, down to a screen that needs none.
proof fn cannot_print_sooner(
  design: Design,
  split: RegionId?,
  flashes_before: [Size],
  steps: [Step],
  at: Int,
  region: RegionId,
) {
  require has_exact_flashes(design, split, flashes_before), prints_design(design, split, steps)
  require 0 <= at < steps.size, prints(steps[at], region)
  claim flashes_before[screen_of(design, split, region)] <= flashes_in(steps[..at])
  decreases at

  screen = screen_of(design, split, region)
  if design.overlaps.first_where(
    overlap => holds_back(design, split, flashes_before, overlap, screen)
  ) is some(cause) {
    is_printed(design, split, steps, cause.upper)
    is_printed(design, split, steps, cause.lower)
    lower = step_of(steps, cause.lower)
    prove step_of(steps, cause.upper) == at
    prove lower < at
    flashes_add_up(steps, lower, at)
    cannot_print_sooner(design, split, flashes_before, steps, lower, cause.lower)
  }
}

proof fn exact_flashes_are_earliest(
  design: Design,
  split: RegionId?,
  flashes_before: [Size],
  steps: [Step],
) {
  require has_exact_flashes(design, split, flashes_before), prints_design(design, split, steps)
  require keeps_stretches(design, split, flashes_before, steps)
  claim prints_earliest(design, split, steps)

  prove every other: List<Step>, at: Int, region: RegionId {
    if prints_design(design, split, other) and 0 <= at < other.size and prints(other[at], region) {
      flashes_before[screen_of(design, split, region)] <= flashes_in(other[..at])
    }
  } by {
    cannot_print_sooner(design, split, flashes_before, other, at, region)
  }
}

proof fn exact_flashes_are_fewest(design: Design, split: RegionId?, flashes_before: [Size]) {
  require has_exact_flashes(design, split, flashes_before)
  claim takes_flashes(design, split, flashes_before.max() else 0)

  most = flashes_before.max() else 0
  screen = flashes_before.find(most) else 0
  if design.overlaps.first_where(
    overlap => holds_back(design, split, flashes_before, overlap, screen)
  ) is some(cause) {
    prove every steps: List<Step> {
      if prints_design(design, split, steps) { most <= flashes_in(steps) }
    } by {
      cannot_print_sooner(
        design,
        split,
        flashes_before,
        steps,
        step_of(steps, cause.upper),
        cause.upper,
      )
    }
  }
}

proof fn last_screen_has_every_flash(
  design: Design,
  split: RegionId?,
  flashes_before: [Size],
  steps: [Step],
) {
  require has_exact_flashes(design, split, flashes_before), prints_design(design, split, steps)
  require keeps_stretches(design, split, flashes_before, steps), not ends_with_flash(steps)
  claim flashes_in(steps) <= (flashes_before.max() else 0)

  if steps.last() is some(:screen(screen)) {
    prove prints(steps[steps.size - 1], screen.regions[0])
  }
}

// The screen after a flash is held back by an overlap, which accounts for one flash at most. So
// that overlap has only this one, and the step before it isn't a flash. The proof works back from
// the end.
proof fn exact_flash_is_needed(
  design: Design,
  split: RegionId?,
  flashes_before: [Size],
  steps: [Step],
  at: Int,
) {
  require has_exact_flashes(design, split, flashes_before), prints_design(design, split, steps)
  require keeps_stretches(design, split, flashes_before, steps), not ends_with_flash(steps)
  require 0 <= at < steps.size, steps[at] is :flash
  claim is_needed_flash(design, steps, at)
  decreases steps.size - at

  match steps[at + 1] {
    :flash => exact_flash_is_needed(design, split, flashes_before, steps, at + 1)
    :screen(next) => {
      prove prints(steps[at + 1], next.regions[0])
      screen = screen_of(design, split, next.regions[0])
      prove flashes_before[screen] > 0
      if design.overlaps.first_where(
        overlap => holds_back(design, split, flashes_before, overlap, screen)
      ) is some(cause) {
        is_printed(design, split, steps, cause.upper)
        is_printed(design, split, steps, cause.lower)
        lower = step_of(steps, cause.lower)
        prove step_of(steps, cause.upper) == at + 1
        prove lower < at
        flashes_add_up(steps, lower, at)

        // The overlap has no other flash.
        prove not has_flash(steps, lower, at)
        prove relies_on_flash(design, steps, cause, at)
      }
    }
  }
}
