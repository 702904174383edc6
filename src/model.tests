// A slow, plain rehearsal that moves one person at a time, to test the real one against. The two
// share only the plan and what a cell can take in, so don't tidy this by calling the real code.

import ./cells { Stretch }
import ./crowd { Peak }
import ./faults { Fault, PlacePeak }
import ./plan { Plan }
import ./release { Release }
import ./review
import ./edits { plan_of }
import ./samples { crossroads, loop_at_fork, merge }
import ./sketches { Choice, Sketch, SketchPace }
import ./schedule { Schedule, Slot }

data Pilgrim { group: Size, position: Size }

data Journey {
  release: Release?,
  path: List<Size>,               // This is empty if the group has no open route.
  set_off_ticks: List<Int> = [],  // When each of its people first left its waiting area.
  exit_ticks: List<Int> = [],     // When each of its people got out.
  unshaded_wait: Int = 0,
  caught_by: Set<Size> = Set(),  // The hot prayers that found any of it on its way without shade.
}

// One cell. What it may send and receive is in thousandths of a person.
data Patch {
  heads: Int = 0,
  peak: Peak = Peak {},
  may_send: Int = 500,
  may_receive: Int = 1000,
  is_stopped: Bool = false,
  senders: Set<Size> = Set(),  // The cells that sent it somebody in the last step.
}

data Model {
  plan: Plan,
  tick: Int,
  journeys: List<Journey>,
  patches: List<Patch>,
  walkers: List<Pilgrim> = [],  // Whoever has been in their cell the longest comes first.
}

fn modelled(plan: Plan, releases: [Release?], closed: Size?) -> Model {
  var journeys = List<Journey>()
  for at, group in plan.groups {
    open = group.routes.filter(route => closed != plan.routes[route].exit)
    path: List<Size> = if open.is_empty() { [] } else { plan.routes[open[0]].cells }
    journeys.push(Journey { release: releases[at], path })
  }

  first_gathering = plan.groups.map(group => group.gathers).sorted()[0]
  patches = List.filled(plan.cells.size, Patch {})
  var model = Model { plan, tick: first_gathering * 20 - 1, journeys, patches }
  while not model.walkers.is_empty() or releases.any(at => model.tick < (at?.minute else 0) * 20) {
    model.start_tick()
    model.look_for_the_caught()
    model.move_everyone()
    model.tick += 1
    model.release_and_count()
  }

  model
}

fn Model.is_standing(self, group: Size) -> Bool {
  release = @journeys[group].release?.minute else return false
  minute = @tick / 20
  @plan.groups[group].gathers <= minute and (minute < release or @journeys[group].path.is_empty())
}

fn Model.remainder(self, cell: Size) -> Int {
  if @plan.cells[cell].stretch is none or @patches[cell].heads == 0 { return 0 }
  min(@patches[cell].may_send, 999) - 500
}

fn Model.exact_load(self, cell: Size) -> Int {
  patch = @patches[cell]
  1000 * patch.heads - @remainder(cell) + patch.senders.keys().sum(sender => @remainder(sender))
}

fn speed_mm(density: Int) -> Int {
  if density == 0 { return 1340 }
  speed = 1340.0 * (1.0 - (-1.913 * (100.0 / F64(density) - 1.0 / 5.4)).exp())
  speed.round().to_int() else panic("a speed is a number")
}

fn sending_rate(stretch: Stretch, load: Int) -> Int {
  Stretch { length_cm, width_cm, speed_percent } = stretch
  density = load * 1000 / (length_cm * width_cm)
  if density >= 175 {
    return 175 * speed_mm(175) * 3 * speed_percent * width_cm / 1_000_000
  }

  load * speed_mm(density) * 3 * speed_percent / (1000 * length_cm)
}

fn Model.start_tick(edit self) {
  loads = List.filled_by(@patches.size, at => @exact_load(at))
  prayers = @plan.prayers.filter(prayer => prayer.start <= @tick / 20 < prayer.end)
  for at, cell in @plan.cells {
    edit patch = @patches[at]
    patch.is_stopped = prayers.any(prayer => prayer.places.has(@plan.place_of[at]))
    patch.senders = Set()
    var full = cell.area_cm2 * 54 / 100_000
    if full * 10_000 <= 5 * cell.area_cm2 { full += 1 }
    room = 1000 * max(full - patch.heads, 0)
    if cell.stretch is some(stretch) {
      receiving_rate = stretch.receiving_rate(patch.heads)
      patch.may_send = min(patch.may_send, 999) + sending_rate(stretch, loads[at])
      if patch.heads == 0 { patch.may_send = 500 }
      patch.may_receive = min(min(patch.may_receive, 1000) + receiving_rate, room)
    } else {
      patch.may_send = 1000 * patch.heads
      patch.may_receive = room
    }
  }

  for at, group in @plan.groups {
    if @is_standing(at) and not @plan.cells[group.start_cell].is_shaded {
      @journeys[at].unshaded_wait += group.size
    }
  }
}

fn Model.look_for_the_caught(edit self) {
  for at, prayer in @plan.prayers {
    if not (prayer.is_hot and prayer.start <= @tick / 20 < prayer.end) { continue }
    for pilgrim in @walkers {
      cell = @journeys[pilgrim.group].path[pilgrim.position]
      if prayer.places.has(@plan.place_of[cell]) and not @plan.cells[cell].is_shaded {
        @journeys[pilgrim.group].caught_by.add(at)
      }
    }
  }
}

fn Model.crosses(edit self, here: Size, next: Size?) -> Bool {
  if @patches[here].is_stopped or @patches[here].may_send < 1000 { return false }
  if next is some(ahead) {
    if @patches[ahead].may_receive < 1000 {
      if @plan.cells[here].stretch is not none { @patches[here].is_stopped = true }
      return false
    }

    @patches[ahead].may_receive -= 1000
    @patches[ahead].senders.add(here)
  }

  @patches[here].may_send -= 1000
  true
}

// Whether the group's pace lets one more of it set off in this step.
fn Model.has_turn(self, group: Size) -> Bool {
  some(Release { minute, pace: some(pace) }) = @journeys[group].release else return true
  step = @tick - minute * 20 + 1
  turns = (pace * step + 19) / 20 - (pace * (step - 1) + 19) / 20
  @journeys[group].set_off_ticks.last_items(turns).count(tick => tick == @tick) < turns
}

// Whether anyone who was released before this group, onto the same walkway, has yet to set off.
fn Model.is_behind_another(self, group: Size) -> Bool {
  mine = @journeys[group]
  my_minute = mine.release?.minute else return false
  for other, theirs in @journeys {
    minute = theirs.release?.minute else continue
    if (minute, other) < (my_minute, group)
        and theirs.path.first_items(2) == mine.path[..2]
        and theirs.set_off_ticks.size < @plan.groups[other].size {
      return true
    }
  }

  false
}

fn Model.move_everyone(edit self) {
  var moved = List<Pilgrim>()
  for pilgrim in replace(edit @walkers, []) {
    Pilgrim { group, position } = pilgrim
    here = @journeys[group].path[position]
    next = @journeys[group].path.get(position + 1)
    may_go = position > 0 or (@has_turn(group) and not @is_behind_another(group))
    if may_go and @crosses(here, next) {
      if position == 0 { @journeys[group].set_off_ticks.push(@tick) }
      if next is none {
        @journeys[group].exit_ticks.push(@tick + 1)
      } else {
        moved.push(Pilgrim { group, position: position + 1 })
      }
    } else {
      @walkers.push(pilgrim)
      cell = @plan.cells[here]
      is_dense = @patches[here].heads * 10_000 > 2 * cell.area_cm2
      if not cell.is_shaded and (cell.stretch is none or @patches[here].is_stopped or is_dense) {
        @journeys[group].unshaded_wait += 1
      }
    }
  }

  @walkers.append(moved)
  @close_ranks()
}

// Except at a walkway's end, whoever is right behind their own group in a cell shares its turn.
// That only settles which of those who reach a merge in the same tick go first.
fn Model.close_ranks(edit self) {
  var turns = List<(Int, Pilgrim)>(), rearmost = List<(Int, Pilgrim)?>.filled(@patches.size, none)
  for at, pilgrim in @walkers {
    cell = @journeys[pilgrim.group].path[pilgrim.position]
    is_at_end = @plan.cells[cell].stretch is not none
      and cell + 1 == @plan.places[@plan.place_of[cell]].end_cell
    var turn = at
    if not is_at_end and rearmost[cell] is some((shared, ahead)) and ahead == pilgrim {
      turn = shared
    }

    rearmost[cell] = (turn, pilgrim)
    turns.push((turn, pilgrim))
  }

  turns.sort_by_int(((turn, _)) => turn)
  @walkers = turns.map(((_, pilgrim)) => pilgrim)
}

fn Model.release_and_count(edit self) {
  for edit patch in @patches { patch.heads = 0 }
  for at, group in @plan.groups {
    if @is_standing(at) {
      @patches[group.start_cell].heads += group.size
    } else if @journeys[at].release?.minute is some(minute) and minute * 20 == @tick {
      @walkers.grow_by(group.size, Pilgrim { group: at, position: 0 })
    }
  }

  for pilgrim in @walkers {
    @patches[@journeys[pilgrim.group].path[pilgrim.position]].heads += 1
  }

  for edit patch in @patches {
    if patch.heads > patch.peak.people { patch.peak = Peak { people: patch.heads, tick: @tick } }
  }
}

fn Model.peak_of(self, place: Size) -> PlacePeak {
  var peaks = List<PlacePeak>()
  for cell in @plan.places[place].first_cell..@plan.places[place].end_cell {
    Peak { people, tick } = @patches[cell].peak
    density = (people * 1_000_000).ceil_div(@plan.cells[cell].area_cm2)
    peaks.push(PlacePeak { density, tick })
  }

  peaks.sorted_by(peak => (-peak.density, peak.tick))[0]
}

// None of the plans that are tested here can gridlock.
fn Model.faults(self) -> List<Fault> {
  var found = List<Fault>()
  for place in 0..@plan.places.size {
    peak = @peak_of(place)
    if peak.density > @plan.density_limit { found.push(:crowded(place, peak)) }
  }

  for group, journey in @journeys {
    release = journey.release?.minute else continue
    if journey.set_off_ticks.first() is some(tick) {
      if tick / 20 != release { found.push(:held_back(group)) }
      minutes = journey.set_off_ticks.map(each_tick => each_tick / 20)
      if minutes.any(minute => minute > @plan.groups[group].latest) {
        found.push(:still_leaving(group))
      }

      camp = @plan.place_of[journey.path[0]]
      for prayer in @plan.prayers {
        gone = minutes.count(minute => minute < prayer.start)
        if prayer.places.has(camp) and 0 < gone < minutes.size {
          found.push_unique(:cut_by_prayer(group))
        }
      }

      spread = journey.exit_ticks[@plan.groups[group].size - 1] - journey.exit_ticks[0]
      if @plan.max_spread_minutes is some(most) and spread > most * 20 {
        found.push(:spread_out(group))
      }
    } else {
      found.push(:stranded(group))
    }
  }

  found
}

fn expect_agreement(plan: Plan, delays: [Choice], paces: [SketchPace?]) {
  var slots = List<Slot>()
  for at, group in plan.groups {
    release = Release { minute: group.earliest + delays[at], pace: paces[at] }
    slots.push(schedule.slot_at(plan, group, release))
  }

  reviewed = review.review(plan, Schedule { slots }, plan.usual_closures())
  releases = reviewed.schedule.releases()
  var is_acceptable = not releases.has(none)
  for run in reviewed.runs {
    model = modelled(plan, releases, run.closed)
    expect run.crowd.tick == model.tick
    expect run.crowd.peaks == model.patches.map(patch => patch.peak)
    for at, journey in model.journeys {
      party = run.crowd.parties[at]
      expect party.set_off == journey.set_off_ticks.first()
      expect party.last_set_off == journey.set_off_ticks.last()
      expect party.out == journey.exit_ticks.size
      expect party.first_out == journey.exit_ticks.first()
      expect party.last_out == journey.exit_ticks.last()
      expect party.unshaded_wait == journey.unshaded_wait
      expect party.caught_until == journey.caught_by.map(by => plan.prayers[by].end).max()
    }

    expect run.faults == model.faults()
    if not model.faults().is_empty() { is_acceptable = false }
  }

  expect reviewed.is_acceptable == is_acceptable
}

test "a review agrees with moving one person at a time" (
  sketch: Sketch,
  delays: [Choice; 3],
  paces: [SketchPace?; 3],
  lacks_fallback: Bool,
) {
  set_time_limit(120s)
  var plan = sketch.plan()
  if lacks_fallback { plan.groups[1].routes.truncate(1) }
  expect_agreement(plan, delays, paces)
}

test "they agree where streams merge and fork at one junction" (
  sizes: [u8; 4],
  delays: [Choice; 4],
  paces: [SketchPace?; 4],
) {
  set_time_limit(120s)
  var plan = plan_of(crossroads)
  for at, edit group in plan.groups { group.size = 256 - Int(sizes[at]) }
  expect_agreement(plan, delays.map(delay => Choice(delay / 3)), paces)
}

test "they agree where a cell sends people round a loop to itself" {
  plan = plan_of(merge, loop_at_fork(width_m: 9))
  expect_agreement(plan, [0, 0], [each(30, 70, 110), 50])
}
