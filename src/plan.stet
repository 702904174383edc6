// A steward's plan, checked and cut into cells. Its parts refer to each other by position.

import ./cells { Cell, Density }
import ./clock { Minute }

pub data Plan {
  density_limit: Density,
  max_spread_minutes: Int?,  // How long after a group's first person its last may get out.
  places: List<Place>,
  cells: List<Cell>,
  place_of: List<Size>,  // For each cell, the place that it belongs to.
  exits: List<Text>,
  routes: List<Route>,
  groups: List<Group>,
  prayers: List<Prayer>,
}

// A waiting area or a walkway, which has the cells from first_cell up to end_cell.
pub data Place { name: Text, first_cell: Size, end_cell: Size }

// The first cell is a waiting area, and the last one leads out by the exit.
pub data Route { name: Text, cells: List<Size>, exit: Size }

pub type Headcount = Int where 1 <= it <= 10_000_000

pub data Group {
  name: Text,
  size: Headcount,
  start_cell: Size,
  gathers: Minute,  // From this time until its release, the whole group stands in start_cell.
  earliest: Minute,
  latest: Minute,
  routes: List<Size>,  // The favourite comes first.
} where gathers <= earliest <= latest

// From `start` up to `end`, everyone in these places stands still.
pub data Prayer { name: Text, start: Minute, end: Minute, places: List<Size> }

// Finds a prayer that keeps people in this cell during this minute.
pub fn Plan.prayer_at(self, cell: Size, minute: Minute) -> Size? {
  @prayers.find_where(
    prayer => prayer.start <= minute < prayer.end and prayer.places.has(@place_of[cell])
  )
}

pub spec fn Plan.is_open(self, route: Size, closed: Size?) -> Bool {
  route < @routes.size and closed != @routes[route].exit
}

// Each of a group's routes starts in the cell where it gathers.
pub spec fn Plan.groups_start_on_routes(self) -> Bool {
  every group in @groups {
    every route in group.routes {
      route < @routes.size and @routes[route].cells.get(0) == group.start_cell
    }
  }
}

// The first of the group's routes that doesn't end at the closed exit.
pub fn Plan.route_for(self, group: Group, closed: Size?) -> Size? {
  group.routes.first_where(route => closed != @routes[route].exit)
}

// The exits to close, one at a time, unless the steward chooses. Closing a plan's only exit would
// show nothing.
pub fn Plan.usual_closures(self) -> List<Size> {
  if @exits.size == 1 { [] } else { List.filled_by(@exits.size, exit => exit) }
}
