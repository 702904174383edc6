// Holds groups in the shade until a hot prayer is over, once the search has given them all times.

part of planner

// Takes each group once, in the order of its release. One that gathers in the shade, and is caught
// with the times as they then stand, gets the first minute that will do from the prayer's end on.
pub fn hold_caught(plan: Plan, found: Schedule, closures: [Size]) -> Schedule {
  proved require plan.fits_together() and schedule.keeps_windows(plan, found.slots)
  claim schedule.keeps_windows(plan, result.slots)

  if not plan.prayers.any(prayer => prayer.is_hot) { return found }
  var standing = review.review(plan, found, closures)
  if not standing.is_acceptable { return found }

  for at in release_order(found) {
    group = plan.groups[at]
    if not plan.cells[group.start_cell].is_shaded { continue }
    prayer_end = standing.runs[0].crowd.parties[at].caught_until else continue
    later = later_releases(plan, group, release_of(found, at), prayer_end)
    if first_hold(plan, standing.schedule, closures, at, later) is some(held) { standing = held }
  }

  standing.schedule
}

fn release_of(times: Schedule, at: Size) -> Release {
  :released(release) = times.slots[at] else panic("an acceptable schedule places every group")
  release
}

// Groups that are released in the same minute stay in the plan's order.
fn release_order(found: Schedule) -> List<Size> {
  List<Size>.filled_by(found.slots.size, at => at).sorted_by(at => release_of(found, at).minute)
}

// The permitted minutes that a group could be held until, each at the pace that it has.
fn later_releases(plan: Plan, group: Group, given: Release, prayer_end: Minute) -> List<Release> {
  var releases = List<Release>()
  for minute in given.minute + 1..=group.latest {
    if minute < prayer_end { continue }
    if schedule.slot_at(plan, group, Release { ..given, minute }) is :released(release) {
      releases.push(release)
    }
  }

  releases
}

// Reviews the schedule with this group at the first of these releases that will do.
fn first_hold(
  plan: Plan,
  times: Schedule,
  closures: [Size],
  at: Size,
  later: [Release],
) -> Review? {
  for release in later {
    var tried = copy times
    tried.slots[at] = :released(release)
    reviewed = review.review(plan, tried, closures)
    if reviewed.is_acceptable and reviewed.runs[0].crowd.parties[at].caught_until is none {
      return reviewed
    }
  }

  none
}
