// Orders a design's screens and flash cures, or shows the cycle that makes that impossible.
//
// Build a Design, or read one with `parse`, and pass it to `plan`. README.md has an example, and
// says what's proved.
pub module

import ./src/design as designs
import ./src/design_file
import ./src/ordering
import ./src/planner
import ./src/report

pub type Design = designs.Design
pub type DesignError = designs.DesignError
pub type Ink = designs.Ink
pub type InkId = designs.InkId
pub type Opacity = designs.Opacity
pub type Overlap = designs.Overlap
pub type Region = designs.Region
pub type RegionId = designs.RegionId

pub type BadLine = design_file.BadLine
pub type Kind = design_file.Kind
pub type Problem = design_file.Problem

pub type Cycle = ordering.Cycle
pub type Plan = planner.Plan
pub type Refusal = planner.Refusal
pub type Screen = planner.Screen
pub type Step = planner.Step

// Reads a design file, whose format is in README.md.
pub fn parse(text: Str) -> Design fails BadLine { design_file.parse(text) }

// Returns the screens and flashes that print a design, in order.
pub fn plan(design: Design) -> Plan fails Refusal {
  claim same as planner.plan

  planner.plan(design)
}

// Words a plan, given the design that it was made for.
pub fn plan_text(design: Design, plan: Plan) -> Text { report.plan_text(design, plan) }

// Words a refusal, given the design that was refused.
pub fn refusal_text(design: Design, refusal: Refusal) -> Text {
  claim same as report.refusal_text

  report.refusal_text(design, refusal)
}
