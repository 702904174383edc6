// Finds release times. It takes the groups one at a time, and gives each the first minute at which
// a trial with the groups placed so far shows no fault, with all exits open or with any one closed.
// At each minute it tries the group free, and then at each of the plan's paces. One group can make
// room for another, so those that are left out are tried again whenever another has been placed.

part holding

import ./clock { Minute }
import ./plan { Group, Plan }
import ./release { Release }
import ./review { Review }
import ./schedule { Schedule, Slot }
import ./trials { Trials }

const untried = Slot.unplaced(:untried)

fn no_times(plan: Plan) -> Schedule { Schedule { slots: List.filled(plan.groups.size, untried) } }

// Why a group was left out only holds for the times and paces that it was tried with.
fn without_findings(times: Schedule) -> Schedule {
  Schedule { slots: times.slots.map(slot => if slot is :released(_) { slot } else { untried }) }
}

// Each group that had a release still has that one.
spec fn keeps_releases(before: [Slot], after: [Slot]) -> Bool {
  after.size == before.size and every at, slot in before {
    if slot is :released(_) { after[at] == slot }
  }
}

// Goes through these groups once, and tries each that's untried when its turn comes.
fn place_in_order(plan: Plan, closures: [Size], given: Schedule, order: [Size]) -> Schedule {
  proved require schedule.keeps_windows(plan, given.slots)
  claim schedule.keeps_windows(plan, result.slots) and keeps_releases(given.slots, result.slots)

  var times = copy given
  var trials = Trials.new(plan, closures, given)
  for turn, at in order {
    if times.slots[at] != untried { continue }

    // Nothing that's still to be decided can change what happens before this.
    next_gathering = order[turn..].map(later => plan.groups[later].gathers).min()
      else panic("this group is still to be placed")
    trials.run_until(plan, next_gathering)

    times.slots[at] = trials.first_safe_slot(plan, at)
    if times.slots[at] is :released(release) {
      trials.set_release(at, release)
      times = without_findings(times)
    }
  }

  times
}

// Goes round the groups that were left out, in the plan's order, until each has been placed or has
// failed with all of the others as they finally stand.
fn place_left_out(plan: Plan, closures: [Size], found: Schedule) -> Schedule {
  proved require schedule.keeps_windows(plan, found.slots)
  claim schedule.keeps_windows(plan, result.slots) and keeps_releases(found.slots, result.slots)
  claim not result.slots.has(untried)

  var times = copy found
  while times.slots.has(untried) {
    groups = List<Size>.filled_by(plan.groups.size, at => at)
    left_out = groups.filter(at => times.slots[at] is :unplaced(_))
    times = place_in_order(plan, closures, times, left_out)
  }

  times
}

// Groups with the same key stay in the plan's order.
fn order_by(plan: Plan, key: fn(Group) -> (Int, Int)) -> List<Size> {
  List<Size>.filled_by(plan.groups.size, at => at).sorted_by(at => key(plan.groups[at]))
}

spec fn heads_released(plan: Plan, slots: [Slot]) -> Int {
  last = slots.last() else return 0
  size = plan.groups.get(slots.size - 1)?.size else 0
  heads_released(plan, slots[..slots.size - 1]) + if last is :released(_) { size } else { 0 }
}

fn people_placed(plan: Plan, schedule: Schedule) -> Int {
  claim result == heads_released(plan, schedule.slots)

  var total = 0
  for at, slot in schedule.slots {
    if slot is :released(_) { total += plan.groups[at].size }
  }

  total
}

// Takes the groups as their windows open. If that leaves any out, it tries again with the windows
// that close soonest going first, and keeps whichever places more people.
fn search(plan: Plan, closures: [Size]) -> Schedule {
  claim schedule.keeps_windows(plan, result.slots)

  by_opening = order_by(plan, group => (group.earliest, group.latest))
  by_closing = order_by(plan, group => (group.latest, group.earliest))
  first = place_in_order(plan, closures, no_times(plan), by_opening)
  if first.unplaced_count() == 0 or by_closing == by_opening { return first }

  second = place_in_order(plan, closures, no_times(plan), by_closing)
  if people_placed(plan, second) > people_placed(plan, first) { second } else { first }
}

// Paces are only used if a search without them leaves a group out, even after its rounds. The
// search with them is kept if it places at least as many people, and either way they're tried in
// the rounds.
pub fn find_schedule(plan: Plan, closures: [Size]) -> Schedule {
  claim schedule.keeps_windows(plan, result.slots) and not result.slots.has(untried)

  // This is the answer if the plan lists no paces. Listing some never places fewer people, or
  // changes a schedule that placed everyone.
  spec bare = Plan { ..plan, paces: [] }
  spec unlisted = place_left_out(bare, closures, search(bare, closures)).slots
  claim if plan.paces.is_empty() { result.slots == unlisted }
  claim heads_released(plan, result.slots) >= heads_released(plan, unlisted)
  claim if unlisted.all(slot => slot is :released(_)) { result.slots == unlisted }

  no_paces = Plan { ..plan, paces: [] }
  unpaced = place_left_out(no_paces, closures, search(no_paces, closures))
  if unpaced.unplaced_count() == 0 or plan.paces.is_empty() { return unpaced }

  paced = search(plan, closures)
  is_worse = people_placed(plan, paced) < people_placed(plan, unpaced)
  place_left_out(plan, closures, if is_worse { without_findings(unpaced) } else { paced })
}
