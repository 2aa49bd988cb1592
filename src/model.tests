// Compares the planner with a search of every possible print run, on small designs, and with a
// plain reading of NOTES.md's order, on larger ones too. Neither uses any of the planner's rules.
import random
import ./design { Design, Opacity }
import ./planner { Plan, Refusal, plan }

// A design in plain numbers. An overlap is (upper, lower).
pub data Sketch {
  opacities: List<Opacity>,
  onto_wet: List<List<Opacity>>,
  region_inks: List<Int>,
  splittable: List<Int>,
  overlaps: List<(Int, Int)>,
}

// A print run: the regions that each step prints, where a flash prints none.
pub type Run = List<List<Int>>

pub fn random_sketch(edit rng: random.Rng) -> Sketch {
  ink_count = 1 + rng.below(4)
  region_count = 2 + rng.below(6)
  var overlaps = List<(Int, Int)>()
  for _ in 0..rng.below(8) {
    upper = rng.below(region_count)
    overlaps.push((upper, (upper + 1 + rng.below(region_count - 1)) % region_count))
  }

  Sketch {
    opacities: List.filled_by(ink_count, _ => Opacity.all[rng.below(3)]),
    onto_wet: List.filled_by(ink_count, _ => Opacity.all.filter(_ => rng.below(3) > 0)),
    region_inks: List.filled_by(region_count, _ => rng.below(ink_count)),
    splittable: List.filled_by(region_count, region => region).filter(_ => rng.below(3) > 0),
    overlaps,
  }
}

// Up to 12 inks. Most overlaps follow one hidden order of the inks, or nearly all would be refused.
pub fn larger_sketch(edit rng: random.Rng) -> Sketch {
  ink_count = 5 + rng.below(8)
  region_count = ink_count + rng.below(10)
  region_inks = List.filled_by(region_count, _ => rng.below(ink_count))
  var heights = List.filled_by(ink_count, ink => ink), overlaps = List<(Int, Int)>()
  rng.shuffle(edit heights)
  for _ in 0..rng.below(60) {
    upper = rng.below(region_count)
    lower = (upper + 1 + rng.below(region_count - 1)) % region_count
    if heights[region_inks[upper]] > heights[region_inks[lower]] or rng.below(8) == 0 {
      overlaps.push((upper, lower))
    }
  }

  wetness = rng.below(7)
  Sketch {
    opacities: List.filled_by(ink_count, _ => Opacity.all[rng.below(3)]),
    onto_wet: List.filled_by(ink_count, _ => Opacity.all.filter(_ => rng.below(6) < wetness)),
    region_inks,
    splittable: List.filled_by(region_count, region => region).filter(_ => rng.below(3) > 0),
    overlaps,
  }
}

fn Sketch.to_design(self) -> Design {
  var design = Design.new()
  for ink, opacity in @opacities { design.add_ink("{ink}", opacity, @onto_wet[ink]) }
  for region, ink in @region_inks {
    design.add_region("{region}", "{ink}", @splittable.has(region))
  }

  for (upper, lower) in @overlaps { design.add_overlap("{upper}", "{lower}") }
  design
}

fn Sketch.demands_flash(self, upper: Int, lower: Int) -> Bool {
  not @onto_wet[@region_inks[upper]].has(@opacities[@region_inks[lower]])
}

// Whether each overlap gets the right ink on top, and any flash that it demands.
fn Sketch.prints_well(self, run: Run) -> Bool {
  @overlaps.all(((upper, lower)) => {
    upper_at = run.find_where(step => step.has(upper)) else return false
    lower_at = run.find_where(step => step.has(lower)) else return false
    if @demands_flash(upper, lower) {
      return lower_at < upper_at and run[lower_at..upper_at].any(step => step.is_empty())
    }

    on_top = if upper_at > lower_at { upper } else { lower }
    @region_inks[on_top] == @region_inks[upper]
  })
}

// One screen for each ink that's used, and one more for the split region.
fn Sketch.screens(self, split: Int?) -> Run {
  var screens: Run = List.filled(@opacities.size + 1, List<Int>())
  for region, ink in @region_inks {
    screens[if split == region { @opacities.size } else { ink }].push(region)
  }

  screens.filter(screen => not screen.is_empty())
}

// Tries every way to go on from `run`: each remaining screen, with and without a flash before it.
fn Sketch.good_runs(self, remaining: Run, run: Run = []) -> List<Run> {
  if remaining.is_empty() {
    return if @prints_well(run) { [run] } else { [] }
  }

  var runs = List<Run>()
  for screen in remaining {
    rest = remaining.filter(other => other != screen)
    runs += @good_runs(rest, run + [screen])
    if not run.is_empty() { runs += @good_runs(rest, run + [List<Int>(), screen]) }
  }

  runs
}

fn count_flashes(steps: [List<Int>]) -> Int { steps.count(step => step.is_empty()) }

fn Sketch.fewest_flashes(self, screens: Run) -> Int? {
  @good_runs(screens).map(run => count_flashes(run)).min()
}

fn stretch_in(run: Run, screen: List<Int>) -> Int {
  count_flashes(run[..run.find(screen) else panic("a run has every screen")])
}

// Whether the screen `upper` has to come after `lower` for an overlap between the two.
fn Sketch.goes_over(self, upper: [Int], lower: [Int]) -> Bool {
  @overlaps.any(
    ((a, b)) => upper.has(a)
      and lower.has(b)
      and (@region_inks[a] != @region_inks[b] or @demands_flash(a, b))
  )
}

fn Sketch.needs_dry(self, upper: [Int], lower: [Int]) -> Bool {
  @overlaps.any(((a, b)) => upper.has(a) and lower.has(b) and @demands_flash(a, b))
}

// All of the unprinted screens that can go on before the next flash.
fn Sketch.next_stretch(self, unprinted: Run) -> Run {
  var ready: Run = []
  for _ in unprinted {
    ready = unprinted.filter(upper => unprinted.all(lower => {
      not @goes_over(upper, lower) or (ready.has(lower) and not @needs_dry(upper, lower))
    }))
  }

  ready
}

fn Sketch.take_screen(self, screen: List<Int>, stretch: Run, edit run: Run) {
  if run.has(screen) { return }
  for lower in stretch {
    if @goes_over(screen, lower) { @take_screen(lower, stretch, edit run) }
  }

  run.push(screen)
}

// The one run that NOTES.md allows with this split, or none if there's a cycle.
fn Sketch.noted_run(self, split: Int?) -> Run? {
  var run: Run = [], unprinted = @screens(split)
  while not unprinted.is_empty() {
    stretch = @next_stretch(unprinted)
    if stretch.is_empty() { return none }
    if not run.is_empty() { run.push([]) }
    for screen in stretch { @take_screen(screen, stretch, edit run) }
    unprinted.retain(screen => not stretch.has(screen))
  }

  run
}

pub data NotedPlan { run: Run, split: Int? }

// The one plan that NOTES.md allows, or none if the design has to be refused.
pub fn Sketch.noted_plan(self) -> NotedPlan? {
  if @noted_run(none) is some(run) { return NotedPlan { run, split: none } }
  plans = @splittable.filter_map(split => NotedPlan { run: try @noted_run(split), split })
  plans.min_by(noted => (count_flashes(noted.run), noted.split else 0))
}

// Returns the plan as a run.
fn Sketch.check_plan(self, planned: Plan) -> Run {
  var run: Run = []
  for step in planned.steps {
    match step {
      :flash => run.push([])
      :screen(screen) => {
        expect not screen.regions.is_empty()
        expect screen.regions.all(region => @region_inks[Int(region)] == Int(screen.ink))
        run.push(screen.regions.map(region => Int(region)))
      }
    }
  }

  expect @prints_well(run)
  expect run.filter(step => not step.is_empty()).sorted()
    == @screens(planned.split.map(region => Int(region))).sorted()
  expect @noted_plan() == NotedPlan { run, split: planned.split.map(region => Int(region)) }
  run
}

// Returns the cycle's splittable regions.
pub fn Sketch.check_cycle(self, links: [(Int, Int)]) -> List<Int> {
  expect not links.is_empty()
  for at, (upper, lower) in links {
    expect @overlaps.has((upper, lower))
    expect @region_inks[upper] != @region_inks[lower] or @demands_flash(upper, lower)
    expect @region_inks[lower] == @region_inks[links[(at + 1) % links.size].0]
    expect links.count(link => @region_inks[link.0] == @region_inks[upper]) == 1
  }

  @splittable.filter(region => links.any(link => link.0 == region or link.1 == region))
}

fn Sketch.check_refusal(self, refusal: Refusal) {
  expect @noted_plan() is none
  links = refusal.cycle.overlaps.map(overlap => (Int(overlap.upper), Int(overlap.lower)))
  expect refusal.tried.map(region => Int(region)) == @check_cycle(links)
}

pub type Outcome = whole | split | refused

fn Sketch.check(self) -> Outcome {
  whole = @fewest_flashes(@screens(none))

  // The best split, as (flashes, region).
  best = @splittable.filter_map(region => (try @fewest_flashes(@screens(region)), region)).min()
  design = @to_design()
  planned = plan(design) catch refusal {
    expect whole is none and best is none
    @check_refusal(refusal)
    return :refused
  }

  run = @check_plan(planned)
  screens = run.filter(step => not step.is_empty())
  for other in @good_runs(screens) {
    expect screens.all(screen => stretch_in(run, screen) <= stretch_in(other, screen))
  }

  region = planned.split else {
    expect whole == planned.flash_count()
    return :whole
  }

  expect whole is none and best == (planned.flash_count(), Int(region))
  :split
}

test "the planner agrees with a search of every print run" (seed: u64) {
  var rng = random.new(seed)
  _ = random_sketch(edit rng).check()
}

test "they agree on many designs with each outcome" {
  set_time_limit(120s)
  var rng = random.new(1), counts = Map<Outcome, Int>()
  for _ in 0..2_000 { counts.increment(random_sketch(edit rng).check()) }
  for outcome in Outcome.all { expect (counts.get(outcome) else 0) >= 200 }
}

fn Sketch.check_without_search(self) -> Outcome {
  design = @to_design()
  planned = plan(design) catch refusal {
    @check_refusal(refusal)
    return :refused
  }

  _ = @check_plan(planned)
  if planned.split is none { :whole } else { :split }
}

test "a larger design's plan is exactly the one that the notes describe" (seed: u64) {
  var rng = random.new(seed)
  _ = larger_sketch(edit rng).check_without_search()
}

test "that holds for many larger designs with each outcome" {
  set_time_limit(120s)
  var rng = random.new(2), counts = Map<Outcome, Int>()
  for _ in 0..2_000 {
    counts.increment(larger_sketch(edit rng).check_without_search())
  }

  for outcome in Outcome.all { expect (counts.get(outcome) else 0) >= 200 }
}
