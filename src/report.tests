import ./design_file
import ./planner

// The plan for one screen of red, which prints these regions.
fn plan_for(regions: [Text]) -> Text {
  var design = Design.new()
  design.add_ink("red", :opaque)
  for region in regions { design.add_region(region, "red") }
  plan_text(design, planner.plan(design))
}

test "two regions don't print as one, and nor does one as another" {
  expect plan_for([`"sun`, `sea"`]) != plan_for(["sun, sea"])
  expect plan_for([`""`]) != plan_for([""])
  expect plan_for(["sun\u{200e}"]) != plan_for(["sun\u{200f}"])
}

// Every name of up to `count` pieces. They are the marks that a plan or an escape is made of.
fn awkward_names(count: Int) -> List<Text> {
  if count == 0 { return [""] }
  pieces = [`"`, `\`, ",", ":", " ", "\n", "x0a", "\u{202e}", `xe2\x80\xae`, "\u{fffd}"]
  shorter = awkward_names(count - 1)
  [""] + pieces.flat_map(piece => shorter.map(rest => piece + rest))
}

fn expect_distinct_and_safe(lines: [Text]) {
  var seen = Set<Text>()
  for line in lines {
    expect not seen.has(line)
    expect not line.char_list().any(c => c.is_unsafe_to_print())
    seen.add(line)
  }
}

test "a screen's line always says which regions it prints" {
  var screens = awkward_names(4).map(name => List.filled(1, name))
  names = awkward_names(2)
  for first in names {
    for second in names {
      if first != second { screens.push([first, second]) }
    }
  }

  expect_distinct_and_safe(
    screens.map(regions => plan_for(regions).replace("\n1 screen, 0 flashes\n", ""))
  )
}

test "an error always says which name is at fault" {
  statement = each(
    "NAME",
    "ink red NAME",
    "ink NAME opaque\nink NAME opaque",
    "region sun NAME",
    "overlap NAME over sun",
    "ink red opaque\nregion NAME red\nregion NAME red",
    "ink red opaque\nregion NAME red\noverlap NAME over NAME",
  )
  var messages = List<Text>()
  for name in awkward_names(3) {
    spelled = "$'" + name.replace(`\`, `\\`).replace("\n", `\n`) + "'"
    _ = design_file.parse(statement.replace("NAME", spelled)) catch e {
      messages.push(e.text())
      continue
    }

    expect false
  }

  expect_distinct_and_safe(messages)
}
