// The invariant for the proof of `steps_for`.
part of planner

// Whether `steps` follow the first `done` screens of an order, with `flashes` flashes so far.
spec fn follows(
  design: Design,
  split: RegionId?,
  order: Order,
  steps: [Step],
  done: Int,
  flashes: Int,
) -> Bool {
  every step in steps {
    if step is :screen(screen) { is_sound_screen(design, screen) }
  }
    and every i in 0..steps.size, a: RegionId {
      if prints(steps[i], a) {
        screen = screen_of(design, split, a)
        order.screens[..done].has(screen)
          and order.flashes_before[screen] <= flashes
          and (order.flashes_before[screen] == flashes or has_flash(steps, i, steps.size))
      }
    }
    and every i in 0..steps.size, j in 0..steps.size, a: RegionId, b: RegionId {
      if prints(steps[i], a) and prints(steps[j], b) {
        first = screen_of(design, split, a)
        second = screen_of(design, split, b)
        (i == j) == (first == second)
          and (i >= j or appears_before(order.screens, first, second))
          and (order.flashes_before[first] >= order.flashes_before[second]
            or has_flash(steps, i, j))
      }
    }
}
