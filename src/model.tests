// Compares the planner with a search of every possible print run, on small designs. The search is
// written from the spec, and uses none of the planner's rules.
import random
import ./design { Design, Opacity }
import ./planner { Plan, Refusal, plan }

// A design in plain numbers. An overlap is (upper, lower).
data Sketch {
  opacities: List<Opacity>,
  onto_wet: List<List<Opacity>>,
  region_inks: List<Int>,
  splittable: List<Int>,
  overlaps: List<(Int, Int)>,
}

// A print run: the regions that each step prints, where a flash prints none.
type Run = List<List<Int>>

fn random_sketch(edit rng: random.Rng) -> Sketch {
  ink_count = 1 + rng.below(4)
  region_count = 2 + rng.below(6)
  var overlaps = List<(Int, Int)>()
  for _ in 0..rng.below(8) {
    upper = rng.below(region_count)
    overlaps.push((upper, (upper + 1 + rng.below(region_count - 1)) % region_count))
  }

  Sketch {
    opacities: List.filled_by(ink_count, _ => Opacity.all[rng.below(3)]),
    onto_wet: List.filled_by(ink_count, _ => Opacity.all.filter(_ => rng.below(3) > 0)),
    region_inks: List.filled_by(region_count, _ => rng.below(ink_count)),
    splittable: List.filled_by(region_count, region => region).filter(_ => rng.below(3) > 0),
    overlaps,
  }
}

fn Sketch.to_design(self) -> Design {
  var design = Design.new()
  for ink, opacity in @opacities { design.add_ink("{ink}", opacity, @onto_wet[ink]) }
  for region, ink in @region_inks {
    design.add_region("{region}", "{ink}", @splittable.has(region))
  }

  for (upper, lower) in @overlaps { design.add_overlap("{upper}", "{lower}") }
  design
}

fn Sketch.demands_flash(self, upper: Int, lower: Int) -> Bool {
  not @onto_wet[@region_inks[upper]].has(@opacities[@region_inks[lower]])
}

// Whether each overlap gets the right ink on top, and any flash that it demands.
fn Sketch.prints_well(self, run: Run) -> Bool {
  @overlaps.all(((upper, lower)) => {
    upper_at = run.find_where(step => step.has(upper)) else return false
    lower_at = run.find_where(step => step.has(lower)) else return false
    if @demands_flash(upper, lower) {
      return lower_at < upper_at and run[lower_at..upper_at].any(step => step.is_empty())
    }

    on_top = if upper_at > lower_at { upper } else { lower }
    @region_inks[on_top] == @region_inks[upper]
  })
}

// One screen for each ink that's used, and one more for the split region.
fn Sketch.screens(self, split: Int?) -> Run {
  var screens: Run = List.filled(@opacities.size + 1, List<Int>())
  for region, ink in @region_inks {
    screens[if split == region { @opacities.size } else { ink }].push(region)
  }

  screens.filter(screen => not screen.is_empty())
}

// Tries every way to go on from `run`: each remaining screen, with and without a flash before it.
fn Sketch.fewest_flashes(self, remaining: Run, run: Run = []) -> Int? {
  if remaining.is_empty() {
    return if @prints_well(run) { run.count(step => step.is_empty()) } else { none }
  }

  var counts = List<Int>()
  for screen in remaining {
    rest = remaining.filter(other => other != screen)
    if @fewest_flashes(rest, run + [screen]) is some(count) { counts.push(count) }
    if run.is_empty() { continue }
    if @fewest_flashes(rest, run + [List<Int>(), screen]) is some(count) { counts.push(count) }
  }

  counts.min()
}

fn Sketch.check_plan(self, planned: Plan) {
  var run: Run = []
  for step in planned.steps {
    match step {
      :flash => run.push([])
      :screen(screen) => {
        expect not screen.regions.is_empty()
        expect screen.regions.all(region => @region_inks[Int(region)] == Int(screen.ink))
        run.push(screen.regions.map(region => Int(region)))
      }
    }
  }

  expect @prints_well(run)
  expect run.filter(step => not step.is_empty()).sorted()
    == @screens(planned.split.map(region => Int(region))).sorted()
}

fn Sketch.check_refusal(self, refusal: Refusal) {
  links = refusal.cycle.overlaps.map(overlap => (Int(overlap.upper), Int(overlap.lower)))
  expect not links.is_empty()
  for at, (upper, lower) in links {
    expect @overlaps.has((upper, lower))
    expect @region_inks[upper] != @region_inks[lower] or @demands_flash(upper, lower)
    expect @region_inks[lower] == @region_inks[links[(at + 1) % links.size].0]
  }

  expect refusal.tried.map(region => Int(region))
    == @splittable.filter(region => links.any(link => link.0 == region or link.1 == region))
}

type Outcome = whole | split | refused

fn Sketch.check(self) -> Outcome {
  whole = @fewest_flashes(@screens(none))

  // The best split, as (flashes, region).
  best = @splittable.filter_map(region => (try @fewest_flashes(@screens(region)), region)).min()
  design = @to_design()
  planned = plan(design) catch refusal {
    expect whole is none and best is none
    @check_refusal(refusal)
    return :refused
  }

  @check_plan(planned)
  region = planned.split else {
    expect whole == planned.flash_count()
    return :whole
  }

  expect whole is none and best == (planned.flash_count(), Int(region))
  :split
}

test "the planner agrees with a search of every print run" (seed: u64) {
  var rng = random.new(seed)
  _ = random_sketch(edit rng).check()
}

test "they agree on many designs with each outcome" {
  set_time_limit(120s)
  var rng = random.new(1), counts = Map<Outcome, Int>()
  for _ in 0..2_000 { counts.increment(random_sketch(edit rng).check()) }
  for outcome in Outcome.all { expect (counts.get(outcome) else 0) >= 200 }
}
