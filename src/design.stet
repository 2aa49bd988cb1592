// A design: its inks with the shop's rules for them, its regions, and which print over which.

pub type Opacity = transparent | translucent | opaque

pub type InkId = index of Design.inks
pub type RegionId = index of Design.regions

pub data Ink {
  name: Text,
  opacity: Opacity,
  onto_wet: List<Opacity>,  // It can go onto wet ink of these opacities. Others need a flash first.
}

pub data Region { name: Text, ink: InkId, is_splittable: Bool }
pub data Overlap { upper: RegionId, lower: RegionId }

pub type Design {
  pub readonly inks: List<Ink> = [],
  pub readonly regions: List<Region> = [],
  pub readonly overlaps: List<Overlap> = [],
  ink_ids: Map<Text, InkId> = Map(),
  region_ids: Map<Text, RegionId> = Map(),
}
  claim every region in @regions { Int(region.ink) < @inks.size }
  claim every overlap in @overlaps {
    Int(overlap.upper) < @regions.size and Int(overlap.lower) < @regions.size
  }
  claim every _, id in @ink_ids { Int(id) < @inks.size }
  claim every _, id in @region_ids { Int(id) < @regions.size }

// Each case holds the name that was at fault.
pub type DesignError =
  | duplicate_ink(Text)
  | duplicate_region(Text)
  | unknown_ink(Text)
  | unknown_region(Text)
  | overlaps_itself(Text)

pub DesignError is Shown {
  fn text(self) -> Text {
    match self {
      :duplicate_ink(name) => "there's already an ink named \"{name}\""
      :duplicate_region(name) => "there's already a region named \"{name}\""
      :unknown_ink(name) => "there's no ink named \"{name}\""
      :unknown_region(name) => "there's no region named \"{name}\""
      :overlaps_itself(name) => "the region \"{name}\" can't print over itself"
    }
  }
}

pub fn Design.new() -> Design { Design {} }

pub fn Design.add_ink(edit self, name: Str, opacity: Opacity, onto_wet: [Opacity] = []) {
  if @ink_ids.has(name) { fail DesignError.duplicate_ink(name) }
  @inks.push(Ink { name, opacity, onto_wet })
  @ink_ids[name] = InkId.at(@inks, @inks.size - 1)
}

pub fn Design.add_region(edit self, name: Str, ink: Str, is_splittable: Bool = false) {
  if @region_ids.has(name) { fail DesignError.duplicate_region(name) }
  ink_id = @ink_ids.get(ink) else fail DesignError.unknown_ink(ink)
  @regions.push(Region { name, ink: ink_id, is_splittable })
  @region_ids[name] = RegionId.at(@regions, @regions.size - 1)
}

// Records that the region `upper` prints over the region `lower`.
pub fn Design.add_overlap(edit self, upper: Str, lower: Str) {
  overlap = Overlap { upper: @region_named(upper), lower: @region_named(lower) }
  if overlap.upper == overlap.lower { fail DesignError.overlaps_itself(upper) }
  @overlaps.push(overlap)
}

fn Design.region_named(self, name: Str) -> RegionId {
  @region_ids.get(name) else fail DesignError.unknown_region(name)
}

pub fn Design.ink_of(self, region: RegionId) -> read Ink { @inks[@regions[region].ink] }

// Whether the lower region has to be dry before the upper one goes on.
pub fn Design.needs_flash(self, overlap: Overlap) -> Bool {
  not @ink_of(overlap.upper).onto_wet.has(@ink_of(overlap.lower).opacity)
}

// Whether the upper region has to be on a later screen than the lower. Two regions of one ink look
// the same in any order, so they only need that if a flash has to come between them.
pub fn Design.needs_order(self, overlap: Overlap) -> Bool {
  @regions[overlap.upper].ink != @regions[overlap.lower].ink or @needs_flash(overlap)
}
