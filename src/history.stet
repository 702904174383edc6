// Words for claims about a whole rehearsal, tick by tick. Nothing here is ever run.

part of crowd

// Where everybody is at one tick.
pub spec data Snapshot { tick: Tick, parties: List<Party>, parcels: List<Parcel> }

pub spec fn Crowd.now(self) -> Snapshot {
  Snapshot { tick: @tick, parties: @parties, parcels: @parcels }
}

pub spec fn Crowd.history(self) -> List<Snapshot> { @past + [@now()] }

// All that a rehearsal promises.
pub spec fn Crowd.is_rehearsal_of(self, plan: Plan, releases: [Minute?], closed: Size?) -> Bool {
  @has_every_tick(plan) and @peaks_cover_history() and every snapshot in @history() {
    snapshot.follows(plan, closed)
      and snapshot.has_everyone()
      and snapshot.is_on_time(plan, releases)
  }
}

// The history starts before any group gathers, and leaves no tick out.
pub spec fn Crowd.has_every_tick(self, plan: Plan) -> Bool {
  start = @tick - @past.size
  (every group in plan.groups { start < tick_of(group.gathers) })
    and every at, snapshot in @past { snapshot.tick == start + at }
}

// Everyone who is in this cell, whether they've been released or not.
pub spec fn Snapshot.people_in(self, cell: Int) -> Int {
  @parcels.sum(parcel => if parcel.cell == cell { parcel.people } else { 0 })
    + @parties.sum(party => if party.stage is :gathered and party.start_cell == cell {
      party.size
    } else {
      0
    })
}

pub spec fn Crowd.peaks_cover_history(self) -> Bool {
  every snapshot in @history() {
    every cell, peak in @peaks { snapshot.people_in(cell) <= peak.people }
  }
}

// How many of this group have been released, whether they're on the way or out.
pub spec fn Snapshot.released(self, group: Int) -> Int {
  on_the_way(@parcels, group) + (@parties.get(group)?.out else 0)
}

pub spec fn Snapshot.has_everyone(self) -> Bool {
  every at, party in @parties {
    @released(at) == if party.stage is :released { party.size } else { 0 }
  }
}

// Each group that has a time stands in its waiting area from when it gathers, and is released at
// that time if it has a route. Neither happens a tick early or late.
pub spec fn Snapshot.is_on_time(self, plan: Plan, releases: [Minute?]) -> Bool {
  @parties.size == plan.groups.size
    and releases.size == plan.groups.size
    and every at, party in @parties {
      party.stage == stage_due(plan.groups[at], releases[at], party.route, @tick)
    }
}

spec fn stage_due(group: Group, release: Minute?, route: Size?, tick: Int) -> Stage {
  minute = release else return :expected
  if tick < tick_of(group.gathers) { return :expected }
  if tick < tick_of(minute) or route is none { :gathered } else { :released }
}

// The parties are the plan's groups, and none of them is bound for the closed exit.
pub spec fn Snapshot.follows(self, plan: Plan, closed: Size?) -> Bool {
  @parties.size == plan.groups.size and every at, party in @parties {
    party.size == plan.groups[at].size
      and party.start_cell == plan.groups[at].start_cell
      and if party.route is some(route) {
        route < plan.routes.size and closed != plan.routes[route].exit
      }
  }
}
