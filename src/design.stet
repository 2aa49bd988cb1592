// A design: its inks with the shop's rules for them, its regions, and which print over which.
import ./names { quoted }

pub type Opacity = transparent | translucent | opaque

pub type InkId = index of Design.inks
pub type RegionId = index of Design.regions

pub data Ink {
  name: Text,
  opacity: Opacity,
  onto_wet: List<Opacity>,  // It can go onto wet ink of these opacities. Others need a flash first.
}

pub data Region { name: Text, ink: InkId, is_splittable: Bool }
pub data Overlap { upper: RegionId, lower: RegionId }

pub type Design {
  pub readonly inks: List<Ink> = [],
  pub readonly regions: List<Region> = [],
  pub readonly overlaps: List<Overlap> = [],
  ink_ids: Map<Text, InkId> = Map(),
  region_ids: Map<Text, RegionId> = Map(),
}
  claim every region in @regions { Int(region.ink) < @inks.size }
  claim every overlap in @overlaps {
    Int(overlap.upper) < @regions.size and Int(overlap.lower) < @regions.size
  }
  claim every overlap in @overlaps { overlap.upper != overlap.lower }
  // A name leads to the ink or the region that has it, and to no other.
  claim every name, id in @ink_ids { Int(id) < @inks.size and @inks[id].name == name }
  claim every name, id in @region_ids { Int(id) < @regions.size and @regions[id].name == name }
  claim every at, ink in @inks { @ink_ids.get(ink.name) is some(id) and Int(id) == at }
  claim every at, region in @regions { @region_ids.get(region.name) is some(id) and Int(id) == at }

pub spec fn Design.has_ink(self, name: Str) -> Bool {
  any ink in @inks { ink.name == name }
}

pub spec fn Design.has_region(self, name: Str) -> Bool {
  any region in @regions { region.name == name }
}

// Each case holds the name that was at fault.
pub type DesignError =
  | duplicate_ink(Text)
  | duplicate_region(Text)
  | unknown_ink(Text)
  | unknown_region(Text)
  | overlaps_itself(Text)

pub DesignError is Shown {
  fn text(self) -> Text {
    match self {
      :duplicate_ink(name) => "there's already an ink named {quoted(name)}"
      :duplicate_region(name) => "there's already a region named {quoted(name)}"
      :unknown_ink(name) => "there's no ink named {quoted(name)}"
      :unknown_region(name) => "there's no region named {quoted(name)}"
      :overlaps_itself(name) => "the region {quoted(name)} can't print over itself"
    }
  }
}

pub fn Design.new() -> Design {
  claim result.inks.is_empty() and result.regions.is_empty() and result.overlaps.is_empty()

  Design {}
}

pub fn Design.add_ink(edit self, name: Str, opacity: Opacity, onto_wet: [Opacity] = [])
    fails DesignError {
  claim fails == (old self).has_ink(name)
  claim if fails DesignError(error) { error == :duplicate_ink(name) and identical(self, old self) }
  claim if succeeds { @inks == old @inks + [Ink { name, opacity, onto_wet }] }
  claim @regions == old @regions and @overlaps == old @overlaps

  if @ink_ids.has(name) { fail DesignError.duplicate_ink(name) }
  @inks.push(Ink { name, opacity, onto_wet })
  @ink_ids[name] = InkId.at(@inks, @inks.size - 1)
}

pub fn Design.add_region(edit self, name: Str, ink: Str, is_splittable: Bool = false)
    fails DesignError {
  claim fails == ((old self).has_region(name) or not @has_ink(ink))
  claim if fails DesignError(error) {
    identical(self, old self)
      and error == if @has_region(name) { :duplicate_region(name) } else { :unknown_ink(ink) }
  }

  claim if succeeds {
    @regions.last() is some(added)
      and @regions == old @regions + [added]
      and added.name == name
      and @inks[added.ink].name == ink
      and added.is_splittable == is_splittable
  }

  claim @inks == old @inks and @overlaps == old @overlaps

  if @region_ids.has(name) { fail DesignError.duplicate_region(name) }
  ink_id = @ink_ids.get(ink) else fail DesignError.unknown_ink(ink)
  @regions.push(Region { name, ink: ink_id, is_splittable })
  @region_ids[name] = RegionId.at(@regions, @regions.size - 1)
}

// Records that the region `upper` prints over the region `lower`.
pub fn Design.add_overlap(edit self, upper: Str, lower: Str) fails DesignError {
  claim succeeds == (@has_region(upper) and @has_region(lower) and upper != lower)
  claim if fails DesignError(error) {
    identical(self, old self)
      and error
        == if not @has_region(upper) {
          :unknown_region(upper)
        } else if not @has_region(lower) {
          :unknown_region(lower)
        } else {
          :overlaps_itself(upper)
        }
  }

  claim if succeeds {
    @overlaps.last() is some(added)
      and @overlaps == old @overlaps + [added]
      and @regions[added.upper].name == upper
      and @regions[added.lower].name == lower
  }

  claim @inks == old @inks and @regions == old @regions

  overlap = Overlap { upper: @region_named(upper), lower: @region_named(lower) }
  if overlap.upper == overlap.lower { fail DesignError.overlaps_itself(upper) }
  @overlaps.push(overlap)
}

fn Design.region_named(self, name: Str) -> RegionId {
  @region_ids.get(name) else fail DesignError.unknown_region(name)
}

pub fn Design.ink_of(self, region: RegionId) -> read Ink { @inks[@regions[region].ink] }

// Whether the lower region has to be dry before the upper one goes on.
pub fn Design.needs_flash(self, overlap: Overlap) -> Bool {
  not @ink_of(overlap.upper).onto_wet.has(@ink_of(overlap.lower).opacity)
}

// Whether the upper region has to be on a later screen than the lower. Two regions of one ink look
// the same in any order, so they only need that if a flash has to come between them.
pub fn Design.needs_order(self, overlap: Overlap) -> Bool {
  @regions[overlap.upper].ink != @regions[overlap.lower].ink or @needs_flash(overlap)
}
