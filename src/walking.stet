// Moves everybody on by one tick. What happens to one parcel comes first, then the loop over them
// all, and last the words for that loop's proof.

part of crowd

// The parcels that have been dealt with so far in this tick, or what has become of them.
data Walk { tick: Tick, staying: List<Parcel> = [], moving: List<Parcel> = [] }

// Takes as many of a parcel as can go into their next cell, or out by their exit, and returns how
// many that is. The rest stay. `loads` is as it was when the tick began.
inline fn Walk.advance(
  edit self,
  plan: Plan,
  releases: [Release?],
  parcel: Parcel,
  loads: [Int],
  edit party: Party,
  edit flow: Flow,
) -> Size {
  route = party.route else panic("only a group with a route is released")
  next = plan.routes[route].cells.get(parcel.position + 1)
  going = if parcel.position == 0 {
    way = next else panic("a route has a walkway")
    release = releases[parcel.party] else panic("only a group with a time is released")
    turns = release.may_set_off(parcel.people, @tick)
    flow.let_set_off(plan.cells, parcel.cell, way, parcel.people, turns)
  } else {
    flow.let_through(plan.cells, parcel.cell, next, parcel.people)
  }

  if going < parcel.people {
    @staying.push(Parcel { ..parcel, people: parcel.people - going })
    here = plan.cells[parcel.cell]
    is_waiting = flow.is_blocked(parcel.cell) or here.is_for_waiting(loads[parcel.cell])
    if is_waiting and not here.is_shaded { party.unshaded_wait += parcel.people - going }
  }

  if going == 0 { return 0 }

  if parcel.position == 0 { party.depart(going, @tick) }
  if next is some(cell) {
    @moving.push(Parcel { ..parcel, position: parcel.position + 1, cell, people: going })
  } else {
    party.leave(going, @tick + 1)
  }

  going
}

fn Party.depart(edit self, people: Size, tick: Tick) {
  @departed += people
  if @set_off is none { @set_off = tick }
  if @departed == @size { @last_set_off = tick }
}

fn Party.leave(edit self, people: Size, tick: Tick) {
  @out += people
  if @first_out is none { @first_out = tick }
  if @out == @size { @last_out = tick }
}

// Advances each parcel once, in order. Those who stay then come before those who have moved.
fn Crowd.walk(edit self, plan: Plan, releases: [Release?]) {
  spec before = (old self).now()
  spec was_in_file = is_in_file(old @parcels, releases, old @tick)

  // People keep to their route, one cell at a time.
  claim @now().is_step_after(before, plan)
  claim if before.keeps_to_routes(plan) { @now().keeps_to_routes(plan) }

  // Nobody sets off before their release, and the times of setting off are noted truly.
  claim every at, party in @parties {
    party.keeps_set_off_times(before.parties[at], @tick)
      and @now().departed(at) <= before.released(at)
  }

  // No group goes faster than its pace, or sets off ahead of one that was released before it.
  claim if was_in_file {
    is_in_file(@parcels, releases, @tick) and every at, party in @parties {
      is_within_pace(releases, at, party.departed - before.parties[at].departed, @tick, @tick + 1)
    }
  }

  claim if was_in_file
      and before.is_on_time(plan, releases)
      and follow_gathering(plan, releases)
      and before.keeps_order(plan, releases) {
    @now().keeps_order(plan, releases)
  }

  var walk = Walk { tick: @tick }
  walk.staying.reserve(2 * @parcels.size)
  walk.moving.reserve(@parcels.size)
  for done, parcel in @parcels {
    invariant walk.tick == @tick and every moved in walk.moving { moved.position > 0 }
    invariant walk.loses_nobody(before, @parcels[..done], @parties)
    invariant walk.notes_who_set_off(before, @parcels[..done], @parties)
    invariant walk.keeps_to_routes(before, @parties, plan)
    invariant walk.goes_one_cell_at_most(before, @parcels[..done], @parties, plan)
    invariant walk.closes_ways_behind(before, @flow, plan)
    invariant if was_in_file { walk.keeps_paces(before, done, @parties, releases) }
    invariant if was_in_file { walk.keeps_order(before, done, @parties, plan, releases) }

    edit party = @parties[parcel.party]
    going = walk.advance(plan, releases, parcel, @loads, edit party, edit @flow)
    if going > 0 { @last_movement = @tick }
  }

  walk.staying.append(take walk.moving)
  @parcels = joined(walk.staying, plan.cells)

  // Whoever set off had a clear way, which is why the groups' order is kept.
  prove every at, party in @parties { before.departed(at) <= @now().departed(at) == party.departed }
  prove if was_in_file { before.had_clear_ways(plan, releases, @parties, @parcels) }
  proof order_is_kept(before, @now(), plan, releases)
}

// Joins each parcel to the one just ahead in its cell, if they're of the same party, which keeps
// the list short. That isn't done at a walkway's end, where newcomers would gain the front parcel's
// long wait, and so shut the other walkways out of a merge.
fn joined(parcels: [Parcel], ground: [Cell]) -> List<Parcel> {
  // Nobody is lost or moved.
  claim every party: Int { on_the_way(result, party) == on_the_way(parcels, party) }
  claim every party: Int {
    every position: Int {
      at_or_past(result, party, position) == at_or_past(parcels, party, position)
    }
  }

  claim every kept in result {
    any parcel in parcels { kept == Parcel { ..parcel, people: kept.people } }
  }

  // Those who have yet to set off stay in order.
  claim every releases: [Release?] {
    every now: Int {
      if is_in_file(parcels, releases, now) { is_in_file(result, releases, now) }
    }
  }

  var fewer = List<Parcel>(), rearmost = List<Size?>.filled(ground.size, none)
  fewer.reserve(parcels.size)
  for done, parcel in parcels {
    invariant every releases: [Release?] {
      every now: Int {
        if is_in_file(parcels, releases, now) {
          is_in_file(fewer, releases, now) and every kept in fewer {
            if kept.position == 0 { is_ahead_of(releases, kept.party, parcels, done) }
          }
        }
      }
    }

    if rearmost[parcel.cell] is some(ahead)
        and fewer[ahead].party == parcel.party
        and fewer[ahead].position == parcel.position {
      fewer[ahead].people += parcel.people
    } else {
      if not ground[parcel.cell].ends_walkway { rearmost[parcel.cell] = fewer.size }
      fewer.push(parcel)
    }
  }

  fewer
}

// The rest of this file says what's true partway through `Crowd.walk`'s loop, and isn't in the
// built program. `before` is how the tick began, `done` is the parcels that have been advanced, or
// their number, and `parties` is as they now stand.

// Everyone who has been dealt with has stayed, moved or got out.
spec fn Walk.loses_nobody(self, before: Snapshot, done: [Parcel], parties: [Party]) -> Bool {
  parties.size == before.parties.size and every at, party in parties {
    party.size == before.parties[at].size
      and party.stage == before.parties[at].stage
      and on_the_way(@staying, at) + on_the_way(@moving, at) + party.out
        == on_the_way(done, at) + before.parties[at].out
  }
}

// Each party's count and times of setting off agree with where its people are. The rules about
// windows and prayers are judged by those.
spec fn Walk.notes_who_set_off(self, before: Snapshot, done: [Parcel], parties: [Party]) -> Bool {
  parties.size == before.parties.size and every at, party in parties {
    party.has_set_off_times()
      and party.keeps_set_off_times(before.parties[at], @tick)
      and party.departed >= before.parties[at].departed
      and party.departed + at_or_past(done, at, 1)
        == at_or_past(before.parcels, at, 1) + @at_or_past(at, 1) + party.out
  }
}

spec fn Walk.at_or_past(self, party: Int, position: Int) -> Int {
  at_or_past(@staying, party, position) + at_or_past(@moving, party, position)
}

// Nobody has changed route, or left it. That's also why nobody reaches a closed exit.
spec fn Walk.keeps_to_routes(self, before: Snapshot, parties: [Party], plan: Plan) -> Bool {
  parties.size == before.parties.size
    and (every at, party in parties { party.route == before.parties[at].route })
    and if before.keeps_to_routes(plan) {
      Snapshot { ..before, parcels: @staying }.keeps_to_routes(plan)
        and Snapshot { ..before, parcels: @moving }.keeps_to_routes(plan)
    }
}

// Nobody has gone backward, skipped a cell, or got out from anywhere but their route's last cell.
spec fn Walk.goes_one_cell_at_most(
  self,
  before: Snapshot,
  done: [Parcel],
  parties: [Party],
  plan: Plan,
) -> Bool {
  parties.size == before.parties.size and every at, party in parties {
    length = before.path(plan, at).size
    left = party.out - before.parties[at].out
    left <= at_or_past(done, at, length - 1) and every position in 1..length {
      at_or_past(done, at, position)
        <= @at_or_past(at, position) + left
        <= at_or_past(done, at, position - 1)
    }
  }
}

// A group that has anyone left to set off keeps its way from those behind it. `keeps_order` relies
// on this.
spec fn Walk.closes_ways_behind(self, before: Snapshot, flow: Flow, plan: Plan) -> Bool {
  every stayed in @staying {
    if stayed.position == 0 and before.path(plan, stayed.party).get(1) is some(way) {
      flow.is_taken(way)
    }
  }
}

// Each party has set off within its pace, and once it has, no parcel of it is still to set off.
spec fn Walk.keeps_paces(
  self,
  before: Snapshot,
  done: Int,
  parties: [Party],
  releases: [Release?],
) -> Bool {
  parties.size == before.parties.size and every at, party in parties {
    gone = party.departed - before.parties[at].departed
    is_within_pace(releases, at, gone, @tick, @tick + 1)
      and (gone == 0 or is_ahead_of(releases, at, before.parcels, done))
  }
}

// Those who have yet to set off are still in the order of their release, and none has been passed.
spec fn Walk.keeps_order(
  self,
  before: Snapshot,
  done: Int,
  parties: [Party],
  plan: Plan,
  releases: [Release?],
) -> Bool {
  is_in_file(@staying, releases, @tick)
    and before.had_clear_ways(plan, releases, parties, @staying)
    and every stayed in @staying {
      if stayed.position == 0 { is_ahead_of(releases, stayed.party, before.parcels, done) }
    }
}
