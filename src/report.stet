// Words a plan or a refusal for the person at the press.
import ./design { Design, Overlap, RegionId }
import ./names { shown }
import ./planner { Plan, Refusal, Screen }

// Returns a numbered line for each step, and then the totals.
pub fn plan_text(design: Design, plan: Plan) -> Text {
  var text = ""
  for index, step in plan.steps {
    action = match step {
      :screen(screen) => screen_text(design, plan.split, screen)
      :flash => "flash"
    }

    text.add("{index + 1}. {action}\n")
  }

  screens = plan.screen_count().with_noun("screen", "screens")
  flashes = plan.flash_count().with_noun("flash", "flashes")
  text + "{screens}, {flashes}\n"
}

fn screen_text(design: Design, split: RegionId?, screen: Screen) -> Text {
  label = if split is some(region) and screen.regions.has(region) {
    "extra screen"
  } else {
    "screen"
  }

  "{label} {shown(design.inks[screen.ink].name)}: {region_names(design, screen.regions)}"
}

// Returns the cycle, with a line for each overlap, and why no split was made.
pub fn refusal_text(design: Design, refusal: Refusal) -> Text {
  claim result.ends_with("No region in this cycle is marked as splittable.\n")
    == refusal.tried.is_empty()

  var text = "The design can't be printed, because its overlaps form a cycle:\n"
  for overlap in refusal.cycle.overlaps { text.add("  {overlap_text(design, overlap)}\n") }
  tried = region_names(design, refusal.tried)
  text + match refusal.tried.size {
    0 => "No region in this cycle is marked as splittable.\n"
    1 => "Moving {tried} to an extra screen still leaves a cycle.\n"
    else => "Moving any one of {tried} to an extra screen still leaves a cycle.\n"
  }
}

fn overlap_text(design: Design, overlap: Overlap) -> Text {
  upper = design.regions[overlap.upper]
  lower = design.regions[overlap.lower]
  inks = "{shown(design.inks[upper.ink].name)} over {shown(design.inks[lower.ink].name)}"
  reason = if upper.ink == lower.ink { ", and needs a flash in between" } else { "" }
  "{inks}: {shown(upper.name)} prints over {shown(lower.name)}{reason}"
}

fn region_names(design: Design, regions: [RegionId]) -> Text {
  regions.map(region => shown(design.regions[region].name)).join(", ")
}
