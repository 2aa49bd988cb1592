import random
import ./written

const sample = """
  # A sun on an underbase.
  ink white opaque
  ink "Pantone 186" translucent onto-wet transparent translucent

  region base white  # Under everything.
  region sun "Pantone 186" splittable
  overlap sun over base
  """

fn sample_design() -> Design {
  var design = Design.new()
  design.add_ink("white", :opaque)
  design.add_ink("Pantone 186", :translucent, onto_wet: [:transparent, :translucent])
  design.add_region("base", "white")
  design.add_region("sun", "Pantone 186", is_splittable: true)
  design.add_overlap(upper: "sun", lower: "base")
  design
}

test "every kind of statement is read" { expect parse(sample) == sample_design() }
test "a file may have no statements" { expect parse(each("", "\n# Nothing.\n")) == Design.new() }

test "a byte-order mark and CR LF are accepted" {
  expect parse("\u{feff}" + sample.replace("\n", "\r\n")) == sample_design()
}

test "a line may end with CR alone, and so does its comment" {
  expect parse(sample.replace("\n", "\r")) == sample_design()
  expect parse(sample.replace("splittable\n", "splittable # On top.\r")) == sample_design()
}

test "a name may be used before the line that declares it" {
  design = parse("overlap a over b\nregion a red\nregion b red\nink red opaque")
  expect design == parse("ink red opaque\nregion a red\nregion b red\noverlap a over b")
}

// Returns the message for a line that's added to the sample, as its eighth.
fn complaint(line: Str) -> Text {
  _ = parse("{sample}\n{line}") catch e { return e.text() }
  "accepted"
}

test "a line that can't be read is refused, with its number" {
  expect complaint("region kid's white")
    == "line 8: a quote isn't closed, or a backslash is out of place"
  expect complaint("flash") == `line 8: expected ink, region or overlap, but found "flash"`
  expect complaint(each("ink", "ink red", "ink red opaque onto-wet", "ink red opaque wet opaque"))
    == "line 8: expected ink NAME OPACITY [onto-wet OPACITY...]"
  expect complaint(each("ink red thick", "ink red opaque onto-wet opaque thick"))
    == `line 8: expected transparent, translucent or opaque, but found "thick"`
  expect complaint(each("region sea", "region sea white split"))
    == "line 8: expected region NAME INK [splittable]"
  expect complaint(each("overlap sun base", "overlap sun under base", "overlap sun over base sun"))
    == "line 8: expected overlap UPPER over LOWER"
}

test "no line goes unread, however the lines before it end" (seed: u64) {
  var rng = random.new(seed), text = ""
  line_count = rng.below(12)
  for at in 0..line_count {
    text += written.pick([" ", "# A comment.", "ink {at} opaque # it's red\\"], edit rng)
    text += written.pick(written.line_endings, edit rng)
  }

  expect parse(text + "flash") fails BadLine {
    number: line_count + 1,
    problem: :unknown_statement("flash"),
  }
}

test "a name that's repeated or unknown is refused, with its line's number" {
  expect complaint("ink white opaque") == `line 8: there's already an ink named "white"`
  expect complaint("region sun white") == `line 8: there's already a region named "sun"`
  expect complaint("region sea White") == `line 8: there's no ink named "White"`
  expect complaint("overlap sun over sea") == `line 8: there's no region named "sea"`
  expect complaint("overlap sun over sun") == `line 8: the region "sun" can't print over itself`
}

test "a damaged file is read, or refused at one of its lines" (position: u16, new_byte: u8?) {
  var bytes = copy sample.bytes
  index = Int(position) % bytes.size
  if new_byte is some(byte) { bytes[index] = byte } else { bytes.truncate(index) }
  text = bytes.utf8_lossy()
  line_count = text.lines().size + Int(new_byte is some(0x0b..=0x0d))  // VT, FF or CR adds a line.
  _ = parse(text) catch e { expect 1 <= e.number <= line_count }
}

test "a drawn design is read back from its text" (seed: u64) {
  var rng = random.new(seed)
  drawn = written.draw(edit rng)
  sketch = drawn.sketch
  design = parse(drawn.text)
  expect design.inks.map(ink => ink.opacity) == sketch.opacities
  expect design.inks.map(ink => ink.onto_wet) == sketch.onto_wet
  expect design.regions.map(region => Int(region.ink)) == sketch.region_inks
  expect design.overlaps.map(link => (Int(link.upper), Int(link.lower))) == sketch.overlaps
  for at, ink in design.inks { expect ink.name == drawn.inks[at].text }
  for at, region in design.regions {
    expect region.name == drawn.regions[at].text
    expect region.is_splittable == sketch.splittable.has(at)
  }
}
