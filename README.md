# inkplan

A screen printing library, with a small command, that orders a design's screens and flash cures.
Regions of one ink share a screen. If that makes a cycle, such as red over blue here and blue over
red there, it moves one splittable region onto an extra screen. If no single move is enough, it
refuses the design and shows the cycle.

## The command

    stet build src/inkplan/main.stet -o tmp/inkplan
    tmp/inkplan examples/harbor.ink

prints

    1. screen white: underbase
    2. flash
    3. screen red: sun
    4. screen blue: sea
    5. extra screen red: boat
    4 screens, 1 flash

With no file, or with `-`, it reads standard input. If the boat isn't splittable,

    sed 's/ splittable//' examples/harbor.ink | tmp/inkplan

prints this on standard error:

    The design can't be printed, because its overlaps form a cycle:
      blue over red: sea prints over sun
      red over blue: boat prints over sea
    No region in this cycle is marked as splittable.

It exits with 0 for a plan, 1 for a refusal, 2 for input that it can't read, and 3 if the plan
couldn't be written. If the plan's reader closes the pipe early, it ends quietly with 141.

## A design file

Each line is one statement, in any order. As in a shell, a `#` at the start of a word begins a
comment, and a name with spaces or quotes goes in quotes.

    ink NAME OPACITY [onto-wet OPACITY...]
    region NAME INK [splittable]
    overlap UPPER over LOWER

- An opacity is `transparent`, `translucent` or `opaque`.
- `onto-wet` lists the opacities of wet ink that this ink can go onto. Over any other ink, it needs
  a flash first.
- List every pair of regions that overlap, and not just neighbors in a stack. A pair that isn't
  listed is taken not to touch.

## The library

Add it to your project with `stet add DIR shop/inkplan`, where DIR is this folder, and `shop` is any
scope that you like. inkplan.stet lists all that it offers.

Build a `Design` or read one with `parse`, and pass it to `plan`. That returns a `Plan`, whose steps
are screens and flashes, or fails with a `Refusal`, which holds the cycle. `plan_text` and
`refusal_text` word them, given the same design.

```stet
import shop/inkplan { Design }

fn sun_on_underbase() -> Text {
  var design = Design.new()
  design.add_ink("white", :opaque)
  design.add_ink("red", :translucent, onto_wet: [:translucent])
  design.add_region("underbase", ink: "white")
  design.add_region("sun", ink: "red", is_splittable: true)
  design.add_overlap(upper: "sun", lower: "underbase")

  plan = inkplan.plan(design) catch refusal { return inkplan.refusal_text(design, refusal) }
  inkplan.plan_text(design, plan)
}
```

## What's proved, and what's tested

These are **proved** of building a design, in src/design.stet:

- `add_ink`, `add_region` and `add_overlap` each add just what they were given, at the end, linked
  to the ink or the regions of those names. They change nothing else.
- They fail exactly when a name is repeated or unknown, or a region is put over itself. The error
  names the fault, and the design is left as it was.

These are **proved** of every answer from `plan`, in the terms of src/rules.stet:

- Every region is printed exactly once, in its own ink, and no screen is empty.
- Every listed overlap has the right ink on top, and a flash between its layers if their rules
  demand one.
- Every flash comes right between two screens, and is the only one between the layers of some
  overlap that demands one.
- No valid order of the same screens has fewer flashes, in all or before any one screen.
- Regions of one ink share one screen, apart from at most one. That one is marked as splittable, and
  no plan exists without a split. No other split needs fewer flashes, and in a tie the region that's
  listed first moves.
- A design is refused only if no plan exists, with or without one such split.
- A refusal's cycle is made of the design's own overlaps, and closes. Its `tried` lists exactly that
  cycle's splittable regions, once each, in the design's order.

Of the wording, one thing is proved: `refusal_text` ends with "No region in this cycle is marked as
splittable." exactly when `tried` is empty.

The proofs are about calls that return, so they don't rule out a panic. The graph library isn't
proved to report only real cycles. That's **checked on every call,** and a false one would panic.

These are only **tested:**

- The order of the screens between two flashes, and of the regions on a screen. Thousands of drawn
  designs of up to 12 inks have to get exactly the plan that a plain reading of NOTES.md gives
  (src/model.tests). Those of up to four inks are also compared with a search of every print run.
- Reading a file, the rest of the printed text, and the exit codes. Hundreds of drawn designs are
  written out with awkward names and mixed lines (src/written.tests), and run through the command.
  Each has to print exactly that plan, or else a cycle of its own overlaps. Errors in the input and
  lost output are tested on fixed cases. A plan's `screen_count` and `flash_count` are tested by the
  totals that it prints.
- Different names never print alike. Thousands of short names made of quotes, separators and control
  characters each have to get their own text (src/report.tests).
- The planner always gives an answer, without a panic. The tests go up to 100,000 inks, and 200,000
  regions.

Planning takes a few passes over the design and two sorts. It makes a few more passes for each
splittable region in the cycle that it finds, and there are at most two of those for each ink. So
the time is quadratic for a cycle through thousands of inks: about 7 s for 10,000, all splittable.
