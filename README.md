# inkplan

A screen printing library, with a small command, that orders a design's screens and flash cures.
Regions of one ink share a screen. If that makes a cycle, such as red over blue here and blue over
red there, it moves one splittable region onto an extra screen. If no single move is enough, it
refuses the design and shows the cycle.

## The command

    stet build
    tmp/main examples/harbor.ink

prints

    1. screen white: underbase
    2. flash
    3. screen red: sun
    4. screen blue: sea
    5. extra screen red: boat
    4 screens, 1 flash

With no file, or with `-`, it reads standard input. If the boat isn't splittable,

    sed 's/ splittable//' examples/harbor.ink | tmp/main

prints this on standard error:

    The design can't be printed, because its overlaps form a cycle:
      blue over red: sea prints over sun
      red over blue: boat prints over sea
    No region in this cycle is marked as splittable.

It exits with 0 for a plan, 1 for a refusal, 2 for input that it can't read, and 3 if the plan
couldn't be written.

## A design file

Each line is one statement, in any order. `#` begins a comment, and a name with spaces goes in
quotes, as in a shell.

    ink NAME OPACITY [onto-wet OPACITY...]
    region NAME INK [splittable]
    overlap UPPER over LOWER

- An opacity is `transparent`, `translucent` or `opaque`.
- `onto-wet` lists the opacities of wet ink that this ink can go onto. Over any other ink, it needs
  a flash first.
- List every pair of regions that overlap, and not just neighbors in a stack. A pair that isn't
  listed is taken not to touch.

## The library

Build a `Design` (src/design.stet) or read one with `design_file.parse`, and pass it to
`planner.plan`. That returns a `Plan`, whose steps are screens and flashes, or fails with a
`Refusal`, which holds the cycle. src/report.stet words either one. From a module in src/:

```stet
import ./design { Design }
import ./planner
import ./report

fn sun_on_underbase() -> Text {
  var design = Design.new()
  design.add_ink("white", :opaque)
  design.add_ink("red", :translucent, onto_wet: [:translucent])
  design.add_region("underbase", ink: "white")
  design.add_region("sun", ink: "red", is_splittable: true)
  design.add_overlap(upper: "sun", lower: "underbase")

  plan = planner.plan(design) catch refusal { return report.refusal_text(design, refusal) }
  report.plan_text(design, plan)
}
```

## What's proved, and what's tested

These are **proved** of every answer from `planner.plan`, in the terms of src/rules.stet:

- Every region is printed exactly once, in its own ink.
- Every listed overlap has the right ink on top, and a flash between its layers if their rules
  demand one.
- Regions of one ink share one screen, apart from at most one. That one is marked as splittable, and
  no plan exists without a split.
- A design is refused only if no plan exists, with or without one such split.
- A refusal's cycle is made of the design's own overlaps, and closes.

These are only **tested:**

- A plan has the fewest flashes that its screens allow, and of the splits that work, the one with
  the fewest is chosen. The tests compare that with a search of every print run, on thousands of
  small designs.
- The planner always gives an answer, without a panic. The graph library's cycle is checked against
  the design on every call. The tests go up to 100,000 inks, and 200,000 regions.
- Building a design from names, reading a file, the list of splits that were tried, the printed
  text and the exit codes.

Planning takes one pass over the design, and one more for each splittable region in the cycle that
it finds, which is at most two for each ink.
