// Words for claims about who sets off when. None of this is in the built program.

part of crowd

spec fn release_tick(releases: [Release?], group: Int) -> Int {
  if releases.get(group) is some(some(release)) { tick_of(release.minute) } else { 0 }
}

// The first group is released before the second, or in the same minute and earlier in the plan.
spec fn is_ahead(releases: [Release?], first: Int, second: Int) -> Bool {
  release_tick(releases, first) < release_tick(releases, second)
    or (release_tick(releases, first) == release_tick(releases, second) and first < second)
}

// No group is released before it has gathered.
pub spec fn follow_gathering(plan: Plan, releases: [Release?]) -> Bool {
  releases.size == plan.groups.size and every at, release in releases {
    if release is some(due) { plan.groups[at].gathers <= due.minute }
  }
}

// Those who have yet to set off are in the order of their release, with one parcel for each party.
spec fn is_in_file(parcels: [Parcel], releases: [Release?], now: Int) -> Bool {
  every at, parcel in parcels {
    if parcel.position == 0 {
      release_tick(releases, parcel.party) <= now
        and is_ahead_of(releases, parcel.party, parcels, at + 1)
    }
  }
}

// They're in file, and this party would be behind them all if it were released now.
spec fn is_in_file_before(party: Int, parcels: [Parcel], releases: [Release?], now: Int) -> Bool {
  is_in_file(parcels, releases, now) and every parcel in parcels {
    if parcel.position == 0 {
      release_tick(releases, parcel.party) < now or parcel.party < party
    }
  }
}

// This party is ahead of all who have yet to set off, in the parcels from this one on.
spec fn is_ahead_of(releases: [Release?], party: Int, parcels: [Parcel], from: Int) -> Bool {
  every at, parcel in parcels {
    if at >= from and parcel.position == 0 { is_ahead(releases, party, parcel.party) }
  }
}

// If this group has a pace, this many people are within its turns from one tick up to another.
spec fn is_within_pace(releases: [Release?], group: Int, people: Int, from: Int, to: Int) -> Bool {
  if releases.get(group) is some(some(release)) and release.pace is not none {
    people <= release.turns_before(to) - release.turns_before(from)
  }
}

spec fn Snapshot.is_paced_since(self, earlier: Snapshot, releases: [Release?]) -> Bool {
  every at, _ in @parties {
    is_within_pace(releases, at, @departed(at) - earlier.departed(at), earlier.tick, @tick)
  }
}

spec fn Crowd.is_paced_between_any_ticks(self, releases: [Release?]) -> Bool {
  every later in @history() {
    every earlier in @history() {
      if earlier.tick <= later.tick { later.is_paced_since(earlier, releases) }
    }
  }
}

// Counting heads, no more of this group have set off in any 60 seconds than its pace.
pub spec fn Crowd.keeps_pace(self, group: Int, release: Release) -> Bool {
  pace = release.pace else return true
  every later in @history() {
    every earlier in @history() {
      if 0 <= (later.tick - earlier.tick) * clock.tick_seconds <= 60 {
        later.departed(group) - earlier.departed(group) <= pace
      }
    }
  }
}

spec fn Crowd.keeps_paces(self, releases: [Release?]) -> Bool {
  every at, given in releases {
    if given is some(release) { @keeps_pace(at, release) }
  }
}

proof fn pacing_limits_each_minute(crowd: Crowd, releases: [Release?]) {
  require crowd.is_paced_between_any_ticks(releases)
  require every snapshot in crowd.history() { snapshot.parties.size == releases.size }
  claim crowd.keeps_paces(releases)
}

// Whether these groups both set off into the same cell, which is the first of a walkway.
pub spec fn Snapshot.share_a_way(self, plan: Plan, first: Int, second: Int) -> Bool {
  @path(plan, first).get(1) is some(way) and @path(plan, second).get(1) == way
}

// Of those who have yet to set off in these parcels, none is ahead of this group on its way.
spec fn Snapshot.is_way_clear(
  self,
  plan: Plan,
  releases: [Release?],
  group: Int,
  parcels: [Parcel],
) -> Bool {
  every parcel in parcels {
    if parcel.position == 0 and @share_a_way(plan, parcel.party, group) {
      not is_ahead(releases, parcel.party, group)
    }
  }
}

// Each of these parties that has had anyone set off since this snapshot had a clear way.
spec fn Snapshot.had_clear_ways(
  self,
  plan: Plan,
  releases: [Release?],
  parties: [Party],
  parcels: [Parcel],
) -> Bool {
  parties.size == @parties.size and every at, party in parties {
    party.departed == @parties[at].departed or @is_way_clear(plan, releases, at, parcels)
  }
}

// Counting heads, nobody has set off ahead of anyone who was released before them the same way.
pub spec fn Snapshot.keeps_order(self, plan: Plan, releases: [Release?]) -> Bool {
  every first, party in @parties {
    every second, _ in @parties {
      if releases.get(first) is some(some(_))
          and is_ahead(releases, first, second)
          and @share_a_way(plan, first, second)
          and @departed(second) > 0 {
        @departed(first) == party.size
      }
    }
  }
}

// In one step, nobody has set off out of order, and those who have yet to are still in file.
spec fn Snapshot.stays_in_order_since(
  self,
  earlier: Snapshot,
  plan: Plan,
  releases: [Release?],
) -> Bool {
  if earlier.is_on_time(plan, releases) and follow_gathering(plan, releases) {
    is_in_file(@parcels, releases, @tick)
      and if earlier.keeps_order(plan, releases) { @keeps_order(plan, releases) }
  }
}

// A tick keeps the order if all who set off in it had a clear way.
proof fn order_is_kept(before: Snapshot, after: Snapshot, plan: Plan, releases: [Release?]) {
  claim if before.keeps_order(plan, releases)
      and before.is_on_time(plan, releases)
      and follow_gathering(plan, releases)
      and after.has_everyone()
      and after.parties.size == before.parties.size
      and every at, party in after.parties {
        party.size == before.parties[at].size
          and party.stage == before.parties[at].stage
          and party.route == before.parties[at].route
          and before.departed(at) <= after.departed(at)
          and (after.departed(at) == before.departed(at)
            or before.is_way_clear(plan, releases, at, after.parcels))
      } {
    after.keeps_order(plan, releases)
  }

  prove every at, _ in after.parties {
    after.departed(at) == after.released(at)
      or any parcel in after.parcels { parcel.party == at and parcel.position == 0 }
  }
}
