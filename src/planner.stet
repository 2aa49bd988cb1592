// Plans the printing of a design.
import ./design { Design, InkId, RegionId }
import ./ordering { order_screens, screen_of }

pub data Screen { ink: InkId, regions: List<RegionId> }
pub type Step = screen(Screen) | flash
pub data Plan { steps: List<Step> }

pub fn Plan.screen_count(self) -> Size { @steps.count(step => step is :screen(_)) }
pub fn Plan.flash_count(self) -> Size { @steps.count(step => step is :flash) }

pub fn plan(design: Design) -> Plan {
  order = order_screens(design)
  regions_on = regions_on_each_screen(design)
  var steps = List<Step>(), flashes = 0
  for screen in order.screens {
    regions = regions_on[screen]
    first = regions.first() else continue  // An ink that no region uses needs no screen.
    while flashes < order.flashes_before[screen] {
      steps.push(:flash)
      flashes += 1
    }

    steps.push(:screen(Screen { ink: design.regions[first].ink, regions }))
  }

  Plan { steps }
}

fn regions_on_each_screen(design: Design) -> List<List<RegionId>> {
  var regions_on = List.filled(design.inks.size, List<RegionId>())
  for region: RegionId, _ in design.regions { regions_on[screen_of(design, region)].push(region) }
  regions_on
}
