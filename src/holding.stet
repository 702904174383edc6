// Holds groups in the shade until a hot prayer is over, once the search has given them all times.

part of planner

// Each group is as it was, or gathers in the shade and is released later at the same pace.
spec fn only_holds(plan: Plan, found: Schedule, held: Schedule) -> Bool {
  every at, slot in held.slots {
    found.slots.get(at) == slot
      or (found.slots.get(at) is some(:released(given))
        and slot is :released(release)
        and plan.groups.get(at) is some(group)
        and plan.cells.get(group.start_cell)?.is_shaded == true
        and release.minute > given.minute
        and release.pace == given.pace)
  }
}

// Returns the schedule that `plan` reports, given the one that the search found.
pub fn hold_caught(plan: Plan, found: Schedule, closures: [Size]) -> Schedule {
  proved require plan.fits_together() and schedule.keeps_windows(plan, found.slots)
  claim schedule.keeps_windows(plan, result.slots) and only_holds(plan, found, result)

  // An acceptable schedule stays acceptable. Any other is left alone, as is a plan with no heat.
  spec was_acceptable = review.review(plan, found, closures).is_acceptable
  claim if was_acceptable { review.review(plan, result, closures).is_acceptable }
  claim if not was_acceptable or plan.prayers.all(prayer => not prayer.is_hot) { result == found }

  if not plan.prayers.any(prayer => prayer.is_hot) { return found }
  reviewed = review.review(plan, found, closures)
  if not reviewed.is_acceptable { return found }

  // Groups keep their own paces, so the plan's list is kept out of sight.
  hold_each(Plan { ..plan, paces: [] }, reviewed, closures)
}

// With `find_schedule`'s claims, this shows that listing paces never changes a schedule that placed
// everyone.
pub proof fn holding_ignores_listed_paces(plan: Plan, found: Schedule, closures: [Size]) {
  require plan.fits_together() and schedule.keeps_windows(plan, found.slots)

  claim hold_caught(plan, found, closures)
    == hold_caught(Plan { ..plan, paces: [] }, found, closures)
}

// Takes each group once, in the order of its release. One that gathers in the shade, and is caught
// with the times as they then stand, gets the first minute that will do from the prayer's end on.
fn hold_each(plan: Plan, accepted: Review, closures: [Size]) -> Schedule {
  proved require plan.fits_together() and schedule.keeps_windows(plan, accepted.schedule.slots)
  proved require review.review(plan, accepted.schedule, closures).is_acceptable
  claim schedule.keeps_windows(plan, result.slots) and only_holds(plan, accepted.schedule, result)
  claim review.review(plan, result, closures).is_acceptable

  found = accepted.schedule
  var standing = accepted
  var trials = Trials.new(plan, closures, found)
  for at in release_order(found) {
    invariant schedule.keeps_windows(plan, standing.schedule.slots)
    invariant only_holds(plan, found, standing.schedule)
    invariant review.review(plan, standing.schedule, closures).is_acceptable

    group = plan.groups[at]
    if not plan.cells[group.start_cell].is_shaded { continue }
    prayer_end = standing.runs[0].crowd.parties[at].caught_until else continue

    // No hold that's still to be decided can change what happens before this group's release.
    given = release_of(found, at)
    trials.run_until(plan, given.minute)

    later = later_releases(plan, group, given, prayer_end)
    standing = first_hold(plan, standing.schedule, closures, edit trials, at, later) else continue
    trials.set_release(at, release_of(standing.schedule, at))
  }

  standing.schedule
}

fn release_of(times: Schedule, at: Size) -> Release {
  :released(release) = times.slots[at] else panic("an acceptable schedule places every group")
  release
}

// Groups that are released in the same minute stay in the plan's order.
fn release_order(found: Schedule) -> List<Size> {
  List<Size>.filled_by(found.slots.size, at => at).sorted_by(at => release_of(found, at).minute)
}

// The permitted minutes that a group could be held until, each at the pace that it has.
fn later_releases(plan: Plan, group: Group, given: Release, prayer_end: Minute) -> List<Release> {
  claim every release in result {
    given.minute < release.minute
      and group.earliest <= release.minute <= group.latest
      and release.pace == given.pace
  }

  var releases = List<Release>()
  for minute in given.minute + 1..=group.latest {
    if minute < prayer_end { continue }
    if schedule.slot_at(plan, group, Release { ..given, minute }) is :released(release) {
      releases.push(release)
    }
  }

  releases
}

// Reviews the schedule with this group at the first of these releases that will do. Only a whole
// review can pass one. The trials, which mustn't have released the group, just save most of those.
fn first_hold(
  plan: Plan,
  times: Schedule,
  closures: [Size],
  edit trials: Trials,
  at: Size,
  later: [Release],
) -> Review? {
  proved require plan.fits_together() and schedule.keeps_windows(plan, times.slots)
  proved require at < plan.groups.size and every release in later {
    plan.groups[at].earliest <= release.minute <= plan.groups[at].latest
  }

  claim if result is some(reviewed) {
    held = reviewed.schedule
    schedule.keeps_windows(plan, held.slots)
      and review.review(plan, held, closures).is_acceptable
      and held.slots[at] is :released(release)
      and later.has(release)
      and every other, slot in held.slots { other == at or slot == times.slots[other] }
  }

  trials.first_accepted(plan, at, later, :holding, release => {
    var held = copy times
    held.slots[at] = :released(release)
    reviewed = review.review(plan, held, closures)
    is_caught = reviewed.runs[0].crowd.parties[at].caught_until is not none
    if reviewed.is_acceptable and not is_caught { some(reviewed) } else { none }
  })
}
