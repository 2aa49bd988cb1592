// Writes a drawn design as a file, and words the answer that it should get, for other tests to use.
// It calls neither the reader nor the report.
import random
import ./model { NotedPlan, Sketch, larger_sketch, random_sketch }

// A name, the ways that a file may spell it, and how an answer shows it.
pub data Name { text: Text, spellings: List<Text>, shown: Text }

pub data Written { sketch: Sketch, inks: List<Name>, regions: List<Name>, text: Text = "" }

// Inks and regions draw on the same names, which include the format's own words.
fn shuffled_names(edit rng: random.Rng) -> List<Name> {
  plain =
    "red Red RED re red2 1 2 a#b ink region overlap over splittable onto-wet opaque flash été 赤"
  var names = plain.words()
    .map(word => Name { text: word, spellings: [word, "'{word}'", "\"{word}\""], shown: word })
  names += [
    Name { text: "hot pink", spellings: [`'hot pink'`, `hot\ pink`], shown: `"hot pink"` },
    Name { text: "red ", spellings: [`"red "`], shown: `"red "` },
    Name { text: "red, re", spellings: [`"red, re"`], shown: `"red, re"` },
    Name { text: "", spellings: [`''`, `""`], shown: `""` },
    Name { text: "#f00", spellings: [`'#f00'`, `\#f00`], shown: "#f00" },
    Name { text: "kid's", spellings: [`"kid's"`, `kid\'s`], shown: "kid's" },
    Name { text: `12" disc`, spellings: [`'12" disc'`], shown: `"12\" disc"` },
    Name { text: "a\nb\u{1b}", spellings: [`$'a\nb\x1b'`], shown: `"a\x0ab\x1b"` },
    Name { text: "\u{202e}c", spellings: ["\u{202e}c"], shown: `"\xe2\x80\xaec"` },
    Name { text: `a\b`, spellings: [`'a\b'`, `"a\\b"`], shown: `"a\\b"` },
    Name { text: "a,\u{a0}b", spellings: ["a,\u{a0}b"], shown: "\"a,\u{a0}b\"" },
  ]
  rng.shuffle(edit names)
  names
}

// Everything that Unicode says has to end a line.
pub const line_endings: List<Text> = [
  "\n",
  "\r\n",
  "\r",
  "\u{b}",
  "\u{c}",
  "\u{85}",
  "\u{2028}",
  "\u{2029}",
]

pub fn pick(choices: [Text], edit rng: random.Rng) -> Text { choices[rng.below(choices.size)] }

pub fn draw(edit rng: random.Rng) -> Written {
  sketch = if rng.below(2) == 0 { random_sketch(edit rng) } else { larger_sketch(edit rng) }
  var drawn = Written { sketch, inks: shuffled_names(edit rng), regions: shuffled_names(edit rng) }

  // The three kinds of statement are mixed, and each kind keeps its own order.
  var kinds = List.filled(sketch.opacities.size, 0)
    + List.filled(sketch.region_inks.size, 1)
    + List.filled(sketch.overlaps.size, 2)
  rng.shuffle(edit kinds)
  for line, kind in kinds {
    at = kinds[..line].count(earlier => earlier == kind)
    words = match kind {
      0 => drawn.ink_words(at, edit rng)
      1 => drawn.region_words(at, edit rng)
      else => drawn.overlap_words(at, edit rng)
    }

    drawn.text += words.join(pick([" ", "  ", "\t"], edit rng))
    ending = pick(["\n", "\n\n  ", " # it's splittable\n", "\n#ink x opaque\n"], edit rng)
    drawn.text += ending.replace("\n", pick(line_endings, edit rng))
  }

  drawn
}

fn Written.ink_words(self, ink: Int, edit rng: random.Rng) -> List<Text> {
  var words: List<Text> = ["ink", pick(@inks[ink].spellings, edit rng), @sketch.opacities[ink].name]
  if not @sketch.onto_wet[ink].is_empty() { words.push("onto-wet") }
  for opacity in @sketch.onto_wet[ink] { words.push(opacity.name) }
  words
}

fn Written.region_words(self, region: Int, edit rng: random.Rng) -> List<Text> {
  name = pick(@regions[region].spellings, edit rng)
  ink = pick(@ink_of(region).spellings, edit rng)
  if @sketch.splittable.has(region) {
    ["region", name, ink, "splittable"]
  } else {
    ["region", name, ink]
  }
}

fn Written.overlap_words(self, overlap: Int, edit rng: random.Rng) -> List<Text> {
  (upper, lower) = @sketch.overlaps[overlap]
  [
    "overlap",
    pick(@regions[upper].spellings, edit rng),
    "over",
    pick(@regions[lower].spellings, edit rng),
  ]
}

fn Written.ink_of(self, region: Int) -> read Name { @inks[@sketch.region_inks[region]] }

fn Written.list_regions(self, regions: [Int]) -> Text {
  regions.map(region => @regions[region].shown).join(", ")
}

pub fn Written.plan_text(self, noted: NotedPlan) -> Text {
  var text = "", screens = 0, flashes = 0
  for step in noted.run {
    if step.is_empty() {
      flashes += 1
      text += "{screens + flashes}. flash\n"
    } else {
      screens += 1
      extra = if noted.split == step[0] { "extra " } else { "" }
      text += "{screens + flashes}. {extra}screen {@ink_of(step[0]).shown}: {@list_regions(step)}\n"
    }
  }

  text += if screens == 1 { "1 screen, " } else { "{screens} screens, " }
  text + if flashes == 1 { "1 flash\n" } else { "{flashes} flashes\n" }
}

fn Written.link_text(self, upper: Int, lower: Int) -> Text {
  reason = if @ink_of(upper) == @ink_of(lower) { ", and needs a flash in between" } else { "" }
  "  {@ink_of(upper).shown} over {@ink_of(lower).shown}: "
    + "{@regions[upper].shown} prints over {@regions[lower].shown}{reason}"
}

// Any cycle may be shown, so this checks the one in `printed`, and returns the refusal for that
// one.
pub fn Written.refusal_text(self, printed: Str) -> Text {
  var text = "The design can't be printed, because its overlaps form a cycle:\n"
  var links = List<(Int, Int)>()
  for line in printed.lines() {
    link = @sketch.overlaps.first_where(((upper, lower)) => @link_text(upper, lower) == line)
      else continue
    links.push(link)
    text += "{line}\n"
  }

  tried = @sketch.check_cycle(links)
  if tried.is_empty() {
    return text + "No region in this cycle is marked as splittable.\n"
  }

  any_of = if tried.size > 1 { "any one of " } else { "" }
  text + "Moving {any_of}{@list_regions(tried)} to an extra screen still leaves a cycle.\n"
}
