// Uses the library as another project would, so only what it makes public can be seen.
import inkplan { Design }

// The example in README.md.
fn sun_on_underbase() -> Text {
  var design = Design.new()
  design.add_ink("white", :opaque)
  design.add_ink("red", :translucent, onto_wet: [:translucent])
  design.add_region("underbase", ink: "white")
  design.add_region("sun", ink: "red", is_splittable: true)
  design.add_overlap(upper: "sun", lower: "underbase")

  plan = inkplan.plan(design) catch refusal { return inkplan.refusal_text(design, refusal) }
  inkplan.plan_text(design, plan)
}

expect sun_on_underbase()
  == "1. screen white: underbase\n2. flash\n3. screen red: sun\n2 screens, 1 flash\n"

const two_coats = """
  ink white opaque
  region base white
  region highlight white splittable
  overlap highlight over base
  """

test "a caller can read each step of a plan" {
  design = inkplan.parse(two_coats)
  plan = inkplan.plan(design)
  steps = plan.steps.map(step => match step {
    :screen(screen) => "{design.inks[screen.ink].name} {design.regions[screen.regions[0]].name}"
    :flash => "flash"
  })

  expect steps == ["white base", "flash", "white highlight"]
  expect plan.split is some(region) and design.regions[region].name == "highlight"
}

test "a caller can read a refusal's cycle" {
  design = inkplan.parse(two_coats.replace(" splittable", ""))
  expect inkplan.plan(design) fails inkplan.Refusal {
    cycle: inkplan.Cycle { overlaps: design.overlaps },
    tried: [],
  }
}

test "a caller can tell what's wrong with a design" {
  var design = Design.new()
  expect design.add_region("sun", "red") fails inkplan.DesignError.unknown_ink("red")
  expect inkplan.parse("ink") fails inkplan.BadLine { number: 1, problem: :malformed(:ink) }
}
