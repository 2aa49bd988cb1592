fn sun_and_base() -> Design {
  var design = Design.new()
  design.add_ink("white", :opaque)
  design.add_ink("red", :translucent, onto_wet: [:translucent])
  design.add_region("base", "white")
  design.add_region("sun", "red")
  design
}

test "a name is used once, and has to be known" {
  var design = sun_and_base()
  expect design.add_ink("red", :opaque) fails :duplicate_ink("red")
  expect design.add_region("sun", "white") fails :duplicate_region("sun")
  expect design.add_region("sea", "blue") fails :unknown_ink("blue")
  expect design.add_overlap("sea", "base") fails :unknown_region("sea")
  expect design.add_overlap("sun", "sea") fails :unknown_region("sea")
  expect design.add_overlap("sun", "sun") fails :overlaps_itself("sun")
  expect design == sun_and_base()
}

test "a region may have the name of an ink" {
  var design = sun_and_base()
  design.add_region("white", "red")
  expect design.ink_of(design.region_named("white")).name == "red"
}

test "a flash is needed unless the upper ink can go onto the lower ink's opacity wet" {
  var design = sun_and_base()
  design.add_ink("blue", :translucent)
  design.add_region("sea", "blue")
  design.add_overlap("sun", "base")
  design.add_overlap("sun", "sea")
  design.add_overlap("sea", "sun")
  expect design.overlaps.map(overlap => design.needs_flash(overlap)) == [true, false, true]
  expect design.overlaps.all(overlap => design.needs_order(overlap))
}

test "regions of one ink need an order only if they need a flash" {
  var design = sun_and_base()
  design.add_region("ray", "red")
  design.add_region("highlight", "white")
  design.add_overlap("ray", "sun")
  design.add_overlap("highlight", "base")
  expect design.overlaps.map(overlap => design.needs_order(overlap)) == [false, true]
}
