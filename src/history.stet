// Words for claims about a whole rehearsal, tick by tick. None of this is in the built program.

part of crowd

// Where everybody is at one tick.
pub spec data Snapshot { tick: Tick, parties: List<Party>, parcels: List<Parcel> }

pub spec fn Crowd.now(self) -> Snapshot {
  Snapshot { tick: @tick, parties: @parties, parcels: @parcels }
}

pub spec fn Crowd.history(self) -> List<Snapshot> { @past + [@now()] }

// All that a rehearsal promises.
pub spec fn Crowd.is_rehearsal_of(self, plan: Plan, releases: [Release?], closed: Size?) -> Bool {
  @has_true_records(plan)
    and @has_reached(releases)
    and @moves_cell_by_cell(plan)
    and @keeps_paces(releases)
    and every snapshot in @history() { snapshot.keeps_rules(plan, releases, closed) }
}

// What holds at every tick.
pub spec fn Snapshot.keeps_rules(self, plan: Plan, releases: [Release?], closed: Size?) -> Bool {
  @follows(plan, closed)
    and @has_everyone()
    and @is_on_time(plan, releases)
    and @has_no_early_start(releases)
    and @keeps_to_routes(plan)
    and @keeps_order(plan, releases)
}

// A verdict goes by the peaks and the times of setting off, so they have to miss nothing.
spec fn Crowd.has_true_records(self, plan: Plan) -> Bool {
  @has_every_tick(plan) and @peaks_cover_history() and @set_off_times_cover_history()
}

// The history starts before any group gathers, and leaves no tick out.
pub spec fn Crowd.has_every_tick(self, plan: Plan) -> Bool {
  start = @tick - @past.size
  (every group in plan.groups { start < tick_of(group.gathers) })
    and every at, snapshot in @past { snapshot.tick == start + at }
}

// The history doesn't stop before the last release.
spec fn Crowd.has_reached(self, releases: [Release?]) -> Bool {
  every release in releases {
    if release is some(due) { tick_of(due.minute) <= @tick }
  }
}

// Everyone who is in this cell, whether they've been released or not.
pub spec fn Snapshot.people_in(self, cell: Int) -> Int {
  @parcels.sum(parcel => if parcel.cell == cell { parcel.people } else { 0 })
    + @parties.sum(party => if party.stage is :gathered and party.start_cell == cell {
      party.size
    } else {
      0
    })
}

pub spec fn Crowd.peaks_cover_history(self) -> Bool {
  every snapshot in @history() {
    every cell, peak in @peaks { snapshot.people_in(cell) <= peak.people }
  }
}

// Each cell's peak covers everyone who's in it now, and otherwise is as it was.
spec fn Crowd.has_raised_peaks_from(self, earlier: [Peak]) -> Bool {
  @peaks.size == earlier.size and every cell, peak in @peaks {
    peak.people == max(@now().people_in(cell), earlier[cell].people)
  }
}

// How many of this group have been released, whether they're on the way or out.
pub spec fn Snapshot.released(self, group: Int) -> Int {
  on_the_way(@parcels, group) + (@parties.get(group)?.out else 0)
}

pub spec fn Snapshot.has_everyone(self) -> Bool {
  every at, party in @parties {
    @released(at) == if party.stage is :released { party.size } else { 0 }
  }
}

// Each group that has a time stands in its waiting area from when it gathers, and is released at
// that time if it has a route. Neither happens a tick early or late.
pub spec fn Snapshot.is_on_time(self, plan: Plan, releases: [Release?]) -> Bool {
  @parties.size == plan.groups.size
    and releases.size == plan.groups.size
    and every at, party in @parties {
      party.stage == stage_due(plan.groups[at], releases[at], party.route, @tick)
    }
}

// The same, for just the first few parties.
spec fn are_on_time(
  parties: [Party],
  count: Int,
  plan: Plan,
  releases: [Release?],
  tick: Int,
) -> Bool {
  count <= min(parties.size, min(plan.groups.size, releases.size)) and every at in 0..count {
    parties[at].stage == stage_due(plan.groups[at], releases[at], parties[at].route, tick)
  }
}

spec fn stage_due(group: Group, release: Release?, route: Size?, tick: Int) -> Stage {
  minute = release?.minute else return :expected
  if tick < tick_of(group.gathers) { return :expected }
  if tick < tick_of(minute) or route is none { :gathered } else { :released }
}

// The parties are the plan's groups. Each has one of its own routes that's open, if there is one.
pub spec fn Snapshot.follows(self, plan: Plan, closed: Size?) -> Bool {
  @parties.size == plan.groups.size and every at, party in @parties {
    party.size == plan.groups[at].size
      and party.start_cell == plan.groups[at].start_cell
      and if party.route is some(route) {
        plan.groups[at].routes.has(route) and plan.is_open(route, closed)
      } else {
        every other in plan.groups[at].routes { not plan.is_open(other, closed) }
      }
  }
}

// No group has changed its size, its waiting area or its route.
spec fn Snapshot.has_same_groups_as(self, earlier: Snapshot) -> Bool {
  @parties.size == earlier.parties.size and every at, party in @parties {
    party.size == earlier.parties[at].size
      and party.start_cell == earlier.parties[at].start_cell
      and party.route == earlier.parties[at].route
  }
}

// The cells of the route that this group is taking.
pub spec fn Snapshot.path(self, plan: Plan, group: Int) -> [Size] {
  route = @parties.get(group)?.route else return []
  if route < plan.routes.size { plan.routes[route].cells } else { [] }
}

// Everyone on the way is in the cell that's at their position on their group's route.
pub spec fn Snapshot.keeps_to_routes(self, plan: Plan) -> Bool {
  every parcel in @parcels {
    @path(plan, parcel.party).get(parcel.position) == parcel.cell
  }
}

spec fn Snapshot.starts_on_routes(self, plan: Plan) -> Bool {
  every at, party in @parties {
    if party.route is not none { @path(plan, at).get(0) == party.start_cell }
  }
}

// How many of this party are on the way, at this position on its route or further along.
spec fn at_or_past(parcels: [Parcel], party: Int, position: Int) -> Int {
  parcels.sum(parcel => if parcel.party == party and parcel.position >= position {
    parcel.people
  } else {
    0
  })
}

// Past the first cell of its route, each party has just the people that it had.
spec fn only_adds_at_start(before: [Parcel], after: [Parcel]) -> Bool {
  every party: Int {
    every position: Int {
      if position > 0 {
        at_or_past(after, party, position) == at_or_past(before, party, position)
      }
    }
  }
}

// How many of this group have got as far as this position on its route, counting those who are out.
pub spec fn Snapshot.reached(self, group: Int, position: Int) -> Int {
  at_or_past(@parcels, group, position) + (@parties.get(group)?.out else 0)
}

// How many of this group have left the waiting area where it gathered, even if they've come back.
pub spec fn Snapshot.departed(self, group: Int) -> Int { @reached(group, 1) }

spec fn Snapshot.has_no_early_start(self, releases: [Release?]) -> Bool {
  every at, release in releases {
    if release is some(due) and @tick <= tick_of(due.minute) { @departed(at) == 0 }
  }
}

// In one step, only those who had been released have set off, and any new time is that step's.
spec fn Snapshot.notes_departures_since(self, earlier: Snapshot) -> Bool {
  @parties.size == earlier.parties.size and every at, party in @parties {
    party.keeps_set_off_times(earlier.parties[at], earlier.tick)
      and (earlier.parties[at].stage is :released or @departed(at) == 0)
  }
}

// Nobody in a party set off before its first recorded time, or after its last.
pub spec fn Crowd.set_off_times_cover_history(self) -> Bool {
  every snapshot in @history() {
    every at, party in @parties {
      (if snapshot.tick <= (party.set_off else @tick) { snapshot.departed(at) == 0 })
        and if snapshot.tick > (party.last_set_off else @tick) {
          snapshot.departed(at) == party.size
        }
    }
  }
}

// Nobody has gone backward, skipped a cell, or got out from anywhere but their route's last cell.
pub spec fn Snapshot.is_step_after(self, earlier: Snapshot, plan: Plan) -> Bool {
  every group, party in @parties {
    length = earlier.path(plan, group).size
    party.out <= earlier.reached(group, length - 1) and every position in 1..length {
      earlier.reached(group, position)
        <= @reached(group, position)
        <= earlier.reached(group, position - 1)
    }
  }
}

// In one step, everyone has gone a cell at most, and nobody has left their route.
spec fn Snapshot.has_followed_routes_since(self, earlier: Snapshot, plan: Plan) -> Bool {
  @is_step_after(earlier, plan)
    and if earlier.keeps_to_routes(plan) and earlier.starts_on_routes(plan) {
      @keeps_to_routes(plan)
    }
}

pub spec fn Crowd.moves_cell_by_cell(self, plan: Plan) -> Bool {
  every at, earlier in @past { @history()[at + 1].is_step_after(earlier, plan) }
}
