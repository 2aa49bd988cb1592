import ./planner

// The plan for one screen of red, which prints these regions.
fn plan_for(regions: [Text]) -> Text {
  var design = Design.new()
  design.add_ink("red", :opaque)
  for region in regions { design.add_region(region, "red") }
  plan_text(design, planner.plan(design))
}

test "two regions don't print as one, and nor does one as another" {
  expect plan_for([`"sun`, `sea"`]) != plan_for(["sun, sea"])
  expect plan_for([`""`]) != plan_for([""])
  expect plan_for(["sun\u{200e}"]) != plan_for(["sun\u{200f}"])
}
