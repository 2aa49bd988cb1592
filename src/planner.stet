// Plans the printing of a design.
import ./design { Design, InkId, RegionId }
import ./ordering { order_screens, screen_of }

pub data Screen { ink: InkId, regions: List<RegionId> }
pub type Step = screen(Screen)
pub data Plan { steps: List<Step> }

pub fn plan(design: Design) -> Plan {
  order = order_screens(design)
  regions_on = regions_on_each_screen(design)
  var steps = List<Step>()
  for screen in order {
    regions = regions_on[screen]
    first = regions.first() else continue  // An ink that no region uses needs no screen.
    steps.push(:screen(Screen { ink: design.regions[first].ink, regions }))
  }

  Plan { steps }
}

fn regions_on_each_screen(design: Design) -> List<List<RegionId>> {
  var regions_on = List.filled(design.inks.size, List<RegionId>())
  for region: RegionId, _ in design.regions { regions_on[screen_of(design, region)].push(region) }
  regions_on
}
