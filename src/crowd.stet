// Steps the groups along their routes, and keeps count of where everybody is.

part departures, history, walking

import ./cells { Cell }
import ./clock { Minute, Tick, tick_of, ticks_per_minute }
import ./flow { Flow }
import ./plan { Group, Headcount, Plan, Prayer }
import ./release { Release }

pub type Stage = expected | gathered | released

// How far one of the plan's groups has got.
pub data Party {
  size: Headcount,
  start_cell: Size,
  route: Size?,  // With no open route, a group is never released.
  stage: Stage = :expected,
  departed: Int = 0,      // How many have set off, by leaving the start cell for the first time.
  set_off: Tick? = none,  // When the first of them did.
  last_set_off: Tick? = none,
  out: Size = 0,  // How many have left by the exit.
  first_out: Tick? = none,
  last_out: Tick? = none,
  unshaded_wait: Int = 0,  // In ticks, added up over its people.

  // When the last hot prayer ends, of those that have found any of it without shade since its
  // release.
  caught_until: Minute? = none,
}

// The ticks from its first person getting out to its last, or until `now` if some are still in.
pub fn Party.spread(self, now: Tick) -> Int { (@last_out else now) - (@first_out else now) }

pub fn Party.average_unshaded_wait(self) -> Int { @unshaded_wait.ceil_div(@size) }

// Some people of one party who are next to each other. They're in the cell at this position on
// their route.
pub data Parcel { party: Size, position: Size, cell: Size, people: Size }

// The most people that a cell has held, and when it first held them.
pub data Peak { people: Int = 0, tick: Tick = 0 }

pub type Crowd {
  pub readonly tick: Tick,
  pub readonly parties: List<Party>,
  pub readonly peaks: List<Peak>,

  // How things stood at each earlier tick. Only claims read it, so it's never stored.
  past: ProofOnly<List<Snapshot>> = proof_only([]),

  // Everyone who has been released and isn't out, in the order that they entered their cells. Going
  // through them in order keeps each walkway in file, and at a merge, serves the longest wait
  // first. Those who have yet to set off are in the order of their release.
  parcels: List<Parcel>,
  loads: List<Int>,  // How many people are in each cell.
  flow: Flow,
  last_movement: Tick,
}
  claim @loads.size == @peaks.size

  // Nobody is lost or counted twice, and a group is released whole or not at all.
  claim every at, party in @parties {
    on_the_way(@parcels, at) + party.out == if party.stage is :released { party.size } else { 0 }
  }

  // A party's record of who has set off agrees with where its people are.
  claim every at, party in @parties {
    party.departed == at_or_past(@parcels, at, 1) + party.out and party.has_set_off_times()
  }

spec fn Party.has_set_off_times(self) -> Bool {
  (if @set_off is none { @departed == 0 }) and if @last_set_off is not none { @departed >= @size }
}

// Each time of setting off is as it was, or has just been recorded as this tick.
spec fn Party.keeps_set_off_times(self, earlier: Party, tick: Tick) -> Bool {
  (@set_off == earlier.set_off or (earlier.set_off is none and @set_off == tick))
    and (@last_set_off == earlier.last_set_off or @last_set_off == tick)
}

spec fn on_the_way(parcels: [Parcel], party: Int) -> Int {
  parcels.sum(parcel => if parcel.party == party { parcel.people } else { 0 })
}

// When nobody anywhere has moved for this long, the crowd is gridlocked.
const gridlock_ticks = 10 * ticks_per_minute

// Starts with empty ground, just before the first group gathers.
pub fn Crowd.new(plan: Plan, closed: Size? = none) -> Crowd {
  claim result.now().follows(plan, closed)

  start = plan.groups.map(group => group.gathers).min() else panic("a plan has groups")
  Crowd {
    tick: tick_of(start) - 1,
    parties: plan.groups.map(group => {
      Party { size: group.size, start_cell: group.start_cell, route: plan.route_for(group, closed) }
    }),
    peaks: List.filled(plan.cells.size, Peak {}),
    parcels: [],
    loads: List.filled(plan.cells.size, 0),
    flow: Flow.new(plan.cells),
    last_movement: tick_of(start),
  }
}

// Moves on by one tick. A group with no release time stays away altogether.
pub fn Crowd.step(edit self, plan: Plan, releases: [Release?]) {
  spec before = (old self).now()

  // The records that a verdict goes by miss nothing.
  claim @tick == old @tick + 1 and @past == (old self).history()
  claim @has_raised_peaks_from(old @peaks)
  claim @now().notes_departures_since(before)

  // Groups keep their size, their route and their times.
  claim @now().has_same_groups_as(before)
  claim @now().has_followed_routes_since(before, plan)
  claim if before.is_on_time(plan, releases) { @now().is_on_time(plan, releases) }

  // They keep their paces and their order, since those who have yet to set off are in file.
  spec was_in_file = is_in_file(old @parcels, releases, old @tick)
  claim if was_in_file { @now().is_paced_since(before, releases) }
  claim if was_in_file { @now().stays_in_order_since(before, plan, releases) }

  @past = proof_only(@history())
  @flow.start_tick(plan.cells, @loads)
  @pause_for_prayers(plan)
  @wait_for_release(plan)
  @walk(plan, releases)
  @tick += 1
  @admit(plan, releases)
  @count()
}

// Steps from a minute's first tick to its last. Prayers and releases only come on the minute, so if
// the first step changes nothing, nor will the rest, and most of them can be skipped. Those aren't
// in the history, so this is for the planner's trials and not for `rehearse`.
pub fn Crowd.finish_minute(edit self, plan: Plan, releases: [Release?]) {
  require @tick % ticks_per_minute == 0

  last = @tick + ticks_per_minute - 1
  before = copy self
  @step(plan, releases)
  if @parcels == before.parcels and @flow == before.flow {
    skipped = last - @tick - 1  // One is left, to note that a prayer isn't gridlock.
    @tick += skipped
    for at, edit party in @parties {
      party.unshaded_wait += skipped * (party.unshaded_wait - before.parties[at].unshaded_wait)
    }
  }

  while @tick < last { @step(plan, releases) }
}

// Whether there's nothing left to happen, because everybody is out or nobody can move.
pub fn Crowd.is_over(self, releases: [Release?]) -> Bool {
  if releases.any(release => release is some(due) and tick_of(due.minute) > @tick) { return false }
  @parcels.is_empty() or @tick - @last_movement > gridlock_ticks
}

// Whether nobody is on the way, and the cells carry nothing over from those who last were.
pub fn Crowd.is_at_rest(self, plan: Plan) -> Bool {
  @parcels.is_empty() and @flow.is_settled(plan.cells, @loads)
}

// In ticks, added up over everybody.
pub fn Crowd.unshaded_wait(self) -> Int { @parties.sum(party => party.unshaded_wait) }

// Steps from before the first group gathers until there's nothing left to happen.
pub fn rehearse(plan: Plan, releases: [Release?], closed: Size? = none) -> Crowd {
  proved require follow_gathering(plan, releases) and plan.groups_start_on_routes()
  claim result.is_rehearsal_of(plan, releases, closed) and result.is_over(releases)

  var crowd = Crowd.new(plan, closed)
  while not crowd.is_over(releases) {
    // Each of the promises holds so far.
    invariant crowd.now().keeps_rules(plan, releases, closed)
    invariant every snapshot in crowd.past { snapshot.keeps_rules(plan, releases, closed) }
    invariant crowd.has_true_records(plan) and crowd.moves_cell_by_cell(plan)
    invariant crowd.is_paced_between_any_ticks(releases)

    // The next step relies on these.
    invariant is_in_file(crowd.parcels, releases, crowd.tick)
    invariant every party in crowd.parties {
      if party.set_off is some(tick) { tick < crowd.tick }
    }

    crowd.step(plan, releases)
  }

  proof pacing_limits_each_minute(crowd, releases)
  crowd
}

fn Crowd.pause_for_prayers(edit self, plan: Plan) {
  claim @parties.size == (old @parties).size
  claim every at, party in @parties {
    party == Party { ..(old @parties)[at], caught_until: party.caught_until }
  }

  for prayer in plan.prayers {
    if not tick_of(prayer.start) <= @tick < tick_of(prayer.end) { continue }
    @last_movement = @tick  // Standing still to pray isn't gridlock.
    for at in prayer.places {
      for cell in plan.places[at].first_cell..plan.places[at].end_cell { @flow.halt(cell) }
    }

    if prayer.is_hot { @note_caught(plan, prayer) }
  }
}

fn Crowd.note_caught(edit self, plan: Plan, prayer: Prayer) {
  for parcel in @parcels {
    edit party = @parties[parcel.party]
    if party.caught_until is some(end) and end >= prayer.end { continue }
    if not plan.cells[parcel.cell].is_shaded and prayer.places.has(plan.place_of[parcel.cell]) {
      party.caught_until = prayer.end
    }
  }
}

fn Crowd.wait_for_release(edit self, plan: Plan) {
  for edit party in @parties {
    if party.stage is :gathered and not plan.cells[party.start_cell].is_shaded {
      party.unshaded_wait += party.size
    }
  }
}

// Gathers the party if its time has come, and returns whether it's released in this tick.
fn Party.admit(edit self, group: Group, release: Release, tick: Tick) -> Bool {
  if @stage is :expected and tick_of(group.gathers) <= tick { @stage = :gathered }
  is_due = @stage is :gathered and @route is not none and tick_of(release.minute) <= tick
  if is_due { @stage = :released }
  is_due
}

// Admits each party that has a time. One that's released joins the back of the file, as one parcel.
fn Crowd.admit(edit self, plan: Plan, releases: [Release?]) {
  // The clock has already moved on.
  spec before = Snapshot { ..(old self).now(), tick: old @tick - 1 }
  spec was_on_time = before.is_on_time(plan, releases)
  spec was_in_file = was_on_time
    and is_in_file(before.parcels, releases, before.tick)
    and follow_gathering(plan, releases)

  // Groups keep their times, and nothing but their stage changes.
  claim if was_on_time { @now().is_on_time(plan, releases) }
  claim @parties.size == (old @parties).size
  claim every at, party in @parties { party == Party { ..(old @parties)[at], stage: party.stage } }

  // Those who are released start at the beginning of their route, behind any who are still there.
  claim if before.keeps_to_routes(plan) and before.starts_on_routes(plan) {
    @now().keeps_to_routes(plan)
  }

  claim only_adds_at_start(old @parcels, @parcels)
  claim if was_in_file { is_in_file(@parcels, releases, @tick) }

  for at, given in releases {
    // The parties before this one are on time, and the rest are untouched.
    invariant @parties.size == (old @parties).size
    invariant every later in at..@parties.size { @parties[later] == (old @parties)[later] }
    invariant if was_on_time { are_on_time(@parties, at, plan, releases, @tick) }
    invariant if was_in_file { is_in_file_before(at, @parcels, releases, @tick) }

    release = given else continue
    edit party = @parties[at]
    if party.admit(plan.groups[at], release, @tick) {
      @last_movement = @tick
      @parcels.push(Parcel { party: at, position: 0, cell: party.start_cell, people: party.size })
    }
  }
}

// Counts each cell afresh, and notes any new peak.
fn Crowd.count(edit self) {
  claim @peaks.size == (old @peaks).size
  claim every cell, peak in @peaks {
    @loads[cell] == @now().people_in(cell)
      and peak.people == max(@loads[cell], (old @peaks)[cell].people)
  }

  @loads = List.filled(@loads.size, 0)
  for parcel in @parcels { @loads[parcel.cell] += parcel.people }
  for party in @parties {
    if party.stage is :gathered { @loads[party.start_cell] += party.size }
  }

  for cell, people in @loads {
    if people > @peaks[cell].people { @peaks[cell] = Peak { people, tick: @tick } }
  }
}
