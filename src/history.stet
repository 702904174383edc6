// Words for claims about a whole rehearsal, tick by tick. Nothing here is ever run.

part of crowd

// Where everybody is at one tick.
pub spec data Snapshot { tick: Tick, parties: List<Party>, parcels: List<Parcel> }

pub spec fn Crowd.now(self) -> Snapshot {
  Snapshot { tick: @tick, parties: @parties, parcels: @parcels }
}

pub spec fn Crowd.history(self) -> List<Snapshot> { @past + [@now()] }

// The history starts before any group gathers, and leaves no tick out.
pub spec fn Crowd.has_every_tick(self, plan: Plan) -> Bool {
  start = @tick - @past.size
  (every group in plan.groups { start < tick_of(group.gathers) })
    and every at, snapshot in @past { snapshot.tick == start + at }
}

// Everyone who is in this cell, whether they've been released or not.
pub spec fn Snapshot.people_in(self, cell: Int) -> Int {
  @parcels.sum(parcel => if parcel.cell == cell { parcel.people } else { 0 })
    + @parties.sum(party => if party.stage is :gathered and party.start_cell == cell {
      party.size
    } else {
      0
    })
}

pub spec fn Crowd.peaks_cover_history(self) -> Bool {
  every snapshot in @history() {
    every cell, peak in @peaks { snapshot.people_in(cell) <= peak.people }
  }
}
