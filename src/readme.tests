// The library example in README.md.
import ./design { Design }
import ./planner
import ./report

fn sun_on_underbase() -> Text {
  var design = Design.new()
  design.add_ink("white", :opaque)
  design.add_ink("red", :translucent, onto_wet: [:translucent])
  design.add_region("underbase", ink: "white")
  design.add_region("sun", ink: "red", is_splittable: true)
  design.add_overlap(upper: "sun", lower: "underbase")

  plan = planner.plan(design) catch refusal { return report.refusal_text(design, refusal) }
  report.plan_text(design, plan)
}

expect sun_on_underbase()
  == "1. screen white: underbase\n2. flash\n3. screen red: sun\n2 screens, 1 flash\n"
