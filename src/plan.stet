// A steward's plan, checked and cut into cells. Its parts refer to each other by position.

import ./cells { Cell, Density }
import ./clock { Minute }

pub data Plan {
  density_limit: Density,
  places: List<Place>,
  cells: List<Cell>,
  exits: List<Text>,
  routes: List<Route>,
  groups: List<Group>,
}

// A waiting area or a walkway, which has the cells from first_cell up to end_cell.
pub data Place { name: Text, first_cell: Size, end_cell: Size }

// The first cell is a waiting area, and the last one leads out by the exit.
pub data Route { name: Text, cells: List<Size>, exit: Size }

pub type Headcount = Int where 1 <= it <= 10_000_000

pub data Group {
  name: Text,
  size: Headcount,
  start_cell: Size,
  gathers: Minute,  // From this time until its release, the whole group stands in start_cell.
  earliest: Minute,
  latest: Minute,
  routes: List<Size>,  // The favourite comes first.
}
