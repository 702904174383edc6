// What can go wrong in a rehearsal.

import ./clock { Tick, tick_of, tick_seconds, ticks_per_minute }
import ./crowd { Crowd, Party }
import ./plan { Group, Plan }
import ./release { Release }
import ./cells { Density }

// The densest that any cell of a place has been.
pub data PlacePeak { density: Density, tick: Tick }

pub type Fault =
  | crowded(place: Size, PlacePeak)
  | held_back(group: Size)      // It couldn't set off in the minute of its release.
  | still_leaving(group: Size)  // Some of it hadn't set off by the end of its window.
  | cut_by_prayer(group: Size)
  | spread_out(group: Size)
  | stranded(group: Size)  // Each of its routes ends at the closed exit.
  | gridlocked(group: Size, people: Int)

// Returns a peak for each of the plan's places.
pub fn place_peaks(plan: Plan, crowd: Crowd) -> List<PlacePeak> {
  claim if result.all(peak => peak.density <= plan.density_limit) { kept_to_limit(plan, crowd) }

  var peaks = List.filled(plan.places.size, PlacePeak { density: 0, tick: 0 })
  for at, cell in plan.cells {
    peak = PlacePeak { density: cell.density(crowd.peaks[at].people), tick: crowd.peaks[at].tick }
    edit worst = peaks[plan.place_of[at]]
    if peak.density > worst.density or (peak.density == worst.density and peak.tick < worst.tick) {
      worst = peak
    }
  }

  peaks
}

// No cell has ever held more than the limit allows. The limit is in hundredths of a person for each
// 10,000 cm².
pub spec fn kept_to_limit(plan: Plan, crowd: Crowd) -> Bool {
  plan.cells.size <= crowd.peaks.size and every at, cell in plan.cells {
    crowd.peaks[at].people * 100 * 10_000 <= plan.density_limit * cell.area_cm2
  }
}

// By its recorded times, the party set off before the minute of its release was over, and has kept
// as close together as the plan asks.
pub spec fn was_prompt_and_close(plan: Plan, party: Party, release: Release, now: Tick) -> Bool {
  spread = (party.last_out else now) - (party.first_out else now)
  (party.set_off else now) * tick_seconds < (release.minute + 1) * 60
    and if plan.max_spread_minutes is some(most) { spread * tick_seconds <= most * 60 }
}

// By its recorded times, nobody in the party was still to set off when its window closed, and its
// waiting area wasn't at prayer between its first person and its last.
pub spec fn left_whole(plan: Plan, at: Int, party: Party, now: Tick) -> Bool {
  group = plan.groups.get(at) else return false
  last = party.last_set_off else now
  last * tick_seconds < (group.latest + 1) * 60 and every tick: Int {
    if (party.set_off else now) < tick <= min(last, now) {
      not plan.is_at_prayer(group.start_cell, tick * tick_seconds)
    }
  }
}

// Whether the group's own waiting area has been at prayer with only some of it gone.
fn is_cut_by_prayer(plan: Plan, group: Group, party: Party, now: Tick) -> Bool {
  first = party.set_off else return false
  last = party.last_set_off else now
  plan.prayers.any(prayer => {
    first < tick_of(prayer.end)
      and tick_of(prayer.start) <= last
      and prayer.places.has(plan.place_of[group.start_cell])
  })
}

// Lists what has gone wrong so far. A fault stays once it has appeared, so a trial can stop at one.
pub fn faults_of(plan: Plan, releases: [Release?], crowd: Crowd) -> List<Fault> {
  claim crowd.parties.size <= releases.size
  claim if result.is_empty() { kept_to_limit(plan, crowd) }
  claim if result.is_empty() and crowd.is_over(releases) {
    every group, party in crowd.parties {
      if releases[group] is not none { party.out == party.size }
    }
  }

  claim if result.is_empty() {
    every group, party in crowd.parties {
      if releases[group] is some(release) { was_prompt_and_close(plan, party, release, crowd.tick) }
    }
  }

  claim if result.is_empty() {
    every group, party in crowd.parties {
      if releases[group] is not none { left_whole(plan, group, party, crowd.tick) }
    }
  }

  var faults = List<Fault>()
  peaks = place_peaks(plan, crowd)
  for at, peak in peaks {
    invariant if faults.is_empty() {
      every done in 0..at { peaks[done].density <= plan.density_limit }
    }

    if peak.density > plan.density_limit { faults.push(:crowded(at, peak)) }
  }

  is_over = crowd.is_over(releases)
  for group, party in crowd.parties {
    release = releases[group] else continue
    if party.route is none {
      faults.push(:stranded(group))
      continue
    }

    if (party.set_off else crowd.tick) >= tick_of(release.minute) + ticks_per_minute {
      faults.push(:held_back(group))
    }

    // Anyone who hasn't set off when the rehearsal is over is in gridlock, and never will.
    window_end = tick_of(plan.groups[group].latest) + ticks_per_minute
    if (party.last_set_off else crowd.tick) >= window_end
        or (is_over and party.last_set_off is none) {
      faults.push(:still_leaving(group))
    }

    if is_cut_by_prayer(plan, plan.groups[group], party, crowd.tick) {
      faults.push(:cut_by_prayer(group))
    }

    if plan.max_spread_minutes is some(most)
        and party.spread(crowd.tick) > most * ticks_per_minute {
      faults.push(:spread_out(group))
    }

    if is_over and party.out < party.size {
      faults.push(:gridlocked(group, party.size - party.out))
    }
  }

  faults
}
