// A steward's plan, checked and cut into cells. Its parts refer to each other by position.

import ./cells { Cell, Density }
import ./clock { Minute }
import ./release { Pace }

pub data Plan {
  density_limit: Density,
  max_spread_minutes: Int?,  // How long after a group's first person its last may get out.
  places: List<Place>,
  cells: List<Cell>,
  place_of: List<Size>,  // For each cell, the place that it belongs to.
  exits: List<Text>,
  routes: List<Route>,
  groups: List<Group>,
  prayers: List<Prayer>,
  paces: List<Pace>,  // Those that the stewards can keep, from fastest to slowest.
}

// A waiting area or a walkway, which has the cells from first_cell up to end_cell.
// A waiting area leads from and to its own name.
pub data Place { name: Text, from: Text, to: Text, first_cell: Size, end_cell: Size }

// The first cell is a waiting area, and the last one leads out by the exit.
pub data Route { name: Text, cells: List<Size>, exit: Size }

pub type Headcount = Int where 1 <= it <= 10_000_000

pub data Group {
  name: Text,
  size: Headcount,
  start_cell: Size,
  gathers: Minute,  // From this time until its release, the whole group stands in start_cell.
  earliest: Minute,
  latest: Minute,
  routes: List<Size>,  // The favourite comes first.
} where gathers <= earliest <= latest

// From `start` up to `end`, everyone in these places stands still.
pub data Prayer { name: Text, start: Minute, end: Minute, places: List<Size>, is_hot: Bool }

// Finds a prayer that keeps people in this cell during this minute.
pub fn Plan.prayer_at(self, cell: Size, minute: Minute) -> Size? {
  @prayers.find_where(
    prayer => prayer.start <= minute < prayer.end and prayer.places.has(@place_of[cell])
  )
}

// The first of the group's routes that doesn't end at the closed exit.
pub fn Plan.route_for(self, group: Group, closed: Size?) -> Size? {
  group.routes.first_where(route => closed != @routes[route].exit)
}

// The exits to close, one at a time, unless the steward chooses. Closing a plan's only exit would
// show nothing.
pub fn Plan.usual_closures(self) -> List<Size> {
  if @exits.size == 1 { [] } else { List.filled_by(@exits.size, exit => exit) }
}

// Whether this cell is at prayer, counting the instants when the prayer begins and ends.
pub spec fn Plan.is_at_prayer(self, cell: Size, second: Int) -> Bool {
  place = @place_of.get(cell) else return false
  any prayer in @prayers {
    prayer.places.has(place) and prayer.start * 60 <= second <= prayer.end * 60
  }
}

pub spec fn Plan.is_open(self, route: Size, closed: Size?) -> Bool {
  route < @routes.size and closed != @routes[route].exit
}

// Each of a group's routes starts in the cell where it gathers.
pub spec fn Plan.groups_start_on_routes(self) -> Bool {
  every group in @groups {
    every route in group.routes {
      route < @routes.size and @routes[route].cells.get(0) == group.start_cell
    }
  }
}

pub spec fn Plan.place_at(self, cell: Int) -> Place? { @places.get(try @place_of.get(cell)) }

// The ground that this place's cells cover.
pub spec fn Plan.ground_cm2(self, place: Place) -> Int? {
  if not place.first_cell <= place.end_cell <= @cells.size { return none }
  @cells[place.first_cell..place.end_cell].sum(cell => cell.area_cm2)
}

// Whether the place has this name, and no more ground than this.
pub spec fn Plan.has_place_within(self, at: Int, name: Str, most_cm2: Int) -> Bool {
  place = @places.get(at) else return false
  place.name == name and @ground_cm2(place) is some(ground) and ground <= most_cm2
}

// Whether this cell is part of a walkway that ends at this exit.
pub spec fn Plan.leads_out_by(self, cell: Size, exit: Size) -> Bool {
  @place_at(cell) is some(place) and @exits.get(exit) == place.to
}

// Whether `next` is the next cell of the same place, or the first of one that starts where it ends.
pub spec fn Plan.adjoins(self, cell: Size, next: Size) -> Bool {
  here = @place_at(cell) else return false
  there = @place_at(next) else return false
  if cell + 1 < here.end_cell {
    next == cell + 1
  } else {
    next == there.first_cell and there.from == here.to
  }
}

pub spec fn Plan.has_no_gap(self, path: [Size]) -> Bool {
  every at in 1..path.size { @adjoins(path[at - 1], path[at]) }
}

// The route's cells run without a gap all the way to its exit, and none of them leads to another.
pub spec fn Plan.reaches_its_exit(self, route: Route) -> Bool {
  last = route.cells.last() else return false
  @has_no_gap(route.cells)
    and @leads_out_by(last, route.exit)
    and @place_at(last) is some(place)
    and last + 1 == place.end_cell
    and every cell in route.cells {
      every exit, _ in @exits {
        if @leads_out_by(cell, exit) { exit == route.exit }
      }
    }
}

// What a review relies on, which is true of every plan that's read from a file.
pub spec fn Plan.fits_together(self) -> Bool {
  @groups_start_on_routes() and every route in @routes { @reaches_its_exit(route) }
}
