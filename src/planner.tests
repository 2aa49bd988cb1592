// Builds a design from regions such as "red1", whose ink is the name without its last character,
// and overlaps such as "red1>blue1". White is opaque, and no ink can go onto it wet.
// A region that ends in * is splittable.
fn design_of(regions: Str, overlaps: Str) -> Design {
  var design = Design.new()
  for ink in ["red", "blue", "gold"] { design.add_ink(ink, :translucent, onto_wet: [:translucent]) }
  design.add_ink("white", :opaque, onto_wet: [:translucent])
  for word in regions.words() {
    name = word.trim_suffix("*")
    design.add_region(name, name[..name.size - 1], is_splittable: word.ends_with("*"))
  }

  for overlap in overlaps.words() {
    (upper, some(lower)) = overlap.cut('>') else panic("an overlap has a >")
    design.add_overlap(upper, lower)
  }

  design
}

// Returns the steps, as in "red1 red2, flash, blue1", or else the cycle.
fn outcome(regions: Str, overlaps: Str) -> Text {
  design = design_of(regions, overlaps)
  planned = plan(design) catch refusal {
    links = refusal.cycle.overlaps.map(
      link => "{design.regions[link.upper].name}>{design.regions[link.lower].name}"
    )
    return "cycle {links.join(" ")}"
  }

  planned.steps
    .map(step => match step {
      :flash => "flash"
      :screen(screen) => screen.regions.map(region => design.regions[region].name).join(" ")
    })
    .join(", ")
}

test "a design with no regions has no steps" { expect outcome("", "") == "" }

test "regions of one ink share a screen, and an unused ink has none" {
  expect outcome("gold1 red1 gold2", "") == "red1, gold1 gold2"
}

test "a lower region is printed first" {
  expect outcome("red1 blue1 gold1", "red1>blue1 blue1>gold1") == "gold1, blue1, red1"
  expect outcome("red1 blue1", "red1>blue1 red1>blue1") == "blue1, red1"
}

test "regions of one ink that need no flash may overlap on one screen" {
  expect outcome("red1 red2", "red1>red2") == "red1 red2"
}

test "a cycle is refused and shown" {
  expect outcome("red1 red2 blue1 blue2", "red1>blue1 blue2>red2") == "cycle red1>blue1 blue2>red2"
  expect outcome("red1 blue1 gold1", "gold1>red1 red1>blue1 blue1>gold1")
    == "cycle red1>blue1 blue1>gold1 gold1>red1"
}

test "a cycle leaves out the overlaps that only lead to it" {
  expect outcome("red1 blue1 gold1", "red1>blue1 blue1>gold1 gold1>blue1")
    == "cycle blue1>gold1 gold1>blue1"
}

test "a flash falls where the rules demand one, and nowhere else" {
  expect outcome("red1 white1", "red1>white1") == "white1, flash, red1"
  expect outcome("red1 white1", "white1>red1") == "red1, white1"
  expect outcome("red1 white1", "") == "red1, white1"
}

test "one flash serves several overlaps" {
  expect outcome("red1 blue1 gold1 white1", "red1>white1 blue1>white1 blue1>red1")
    == "gold1, white1, flash, red1, blue1"
}

test "an overlap across a flash brings no screen ahead" {
  expect outcome("red1 blue1 white1", "red1>white1") == "blue1, white1, flash, red1"
}

test "a screen brings those under it ahead, in the order of their inks and not of the overlaps" {
  expect outcome("red1 blue1 gold1", "red1>gold1") == "gold1, red1, blue1"
  expect outcome("red1 blue1 gold1", each("red1>gold1 red1>blue1", "red1>blue1 red1>gold1"))
    == "blue1, gold1, red1"
}

test "a screen waits for the flash that the screen under it needs" {
  expect outcome("red1 blue1 white1", "red1>blue1 blue1>white1") == "white1, flash, blue1, red1"
}

test "two coats of one ink that need a flash can't share a screen" {
  expect outcome("white1 white2", "white2>white1") == "cycle white2>white1"
}

test "a splittable region moves to an extra screen to resolve a cycle" {
  overlaps = "red1>blue1 blue2>red2"
  expect outcome("red1* red2 blue1 blue2", overlaps) == "red2, blue1 blue2, red1"
  expect outcome("red1 red2* blue1 blue2", overlaps) == "red2, blue1 blue2, red1"
  expect outcome("red1 red2 blue1* blue2", overlaps) == "blue1, red1 red2, blue2"
}

test "a splittable region stays on its screen when there's no cycle" {
  expect outcome("red1* red2 blue1", "red1>blue1") == "blue1, red1 red2"
}

test "a split gives a second coat its own screen, after a flash" {
  expect outcome("white1 white2*", "white2>white1") == "white1, flash, white2"
}

test "a split doesn't help if the cycle goes around the region, or in and out of it" {
  expect outcome("red1 red2 red3* blue1", "red1>blue1 blue1>red2") == "cycle red1>blue1 blue1>red2"
  expect outcome("red1* red2 blue1", "red1>blue1 blue1>red1") == "cycle red1>blue1 blue1>red1"
}

test "one split may resolve two cycles, but two splits are never made" {
  expect outcome("red1* red2 blue1 gold1", "red1>blue1 blue1>red2 red1>gold1 gold1>red2")
    == "red2, blue1, gold1, red1"
  expect outcome("red1* red2 red3* blue1 gold1", "red1>blue1 blue1>red2 red3>gold1 gold1>red3")
    == "cycle red1>blue1 blue1>red2"
  expect outcome("red1* red2 blue1 white1 white2*", "red1>blue1 blue1>red2 white2>white1")
    == "cycle red1>blue1 blue1>red2"
}

test "a split that doesn't help is passed over for one that does" {
  expect outcome("red1* red2* red3 blue1", "red1>blue1 red3>blue1 blue1>red2")
    == "red2, blue1, red1 red3"
}

test "of the splits that work, the one with the fewest flashes is taken" {
  // Moving white2 works too, but takes a flash after each white screen.
  expect outcome("white1 white2* red1* red2 blue1", "red1>white1 white2>red2 blue1>white2")
    == "red2, white1 white2, flash, blue1, red1"
}

test "a refusal names the splits that were tried" {
  design = design_of("red1* red2* blue1", "red1>blue1 blue1>red1")
  expect plan(design) fails Refusal { tried: [_], .. }
}
