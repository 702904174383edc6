// What can go wrong in a rehearsal.

import ./clock { Minute, Tick, tick_of, ticks_per_minute }
import ./crowd { Crowd }
import ./plan { Place, Plan }
import ./cells { Density }

// The densest that any cell of a place has been.
pub data PlacePeak { density: Density, tick: Tick }

pub type Fault =
  | crowded(place: Size, PlacePeak)
  | held_back(group: Size)  // It couldn't set off in the minute of its release.
  | spread_out(group: Size)
  | stranded(group: Size)  // Each of its routes ends at the closed exit.
  | gridlocked(group: Size, people: Int)

pub fn peak_of(plan: Plan, crowd: Crowd, place: Place) -> PlacePeak {
  var worst = PlacePeak { density: 0, tick: 0 }
  for cell in place.first_cell..place.end_cell {
    peak = PlacePeak {
      density: plan.cells[cell].density(crowd.peaks[cell].people),
      tick: crowd.peaks[cell].tick,
    }

    if (-peak.density, peak.tick) < (-worst.density, worst.tick) { worst = peak }
  }

  worst
}

// Lists what has gone wrong so far. A fault stays once it has appeared, so a trial can stop at one.
pub fn faults_of(plan: Plan, releases: [Minute?], crowd: Crowd) -> List<Fault> {
  var faults = List<Fault>()
  for at, place in plan.places {
    peak = peak_of(plan, crowd, place)
    if peak.density > plan.density_limit { faults.push(:crowded(at, peak)) }
  }

  is_over = crowd.is_over(releases)
  for group, party in crowd.parties {
    release = releases[group] else continue
    if party.route is none {
      faults.push(:stranded(group))
      continue
    }

    if (party.set_off else crowd.tick) >= tick_of(release) + ticks_per_minute {
      faults.push(:held_back(group))
    }

    if plan.max_spread_minutes is some(most)
        and party.spread(crowd.tick) > most * ticks_per_minute {
      faults.push(:spread_out(group))
    }

    if is_over and party.out < party.size {
      faults.push(:gridlocked(group, party.size - party.out))
    }
  }

  faults
}
