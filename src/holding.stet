// Holds groups in the shade until a hot prayer is over, once the search has given them all times.

part of planner

// Takes each group once, in the order of its release. One that gathers in the shade, and is caught
// with the times as they then stand, gets the first minute that will do from the prayer's end on.
pub fn hold_caught(plan: Plan, found: Schedule, closures: [Size]) -> Schedule {
  proved require plan.fits_together() and schedule.keeps_windows(plan, found.slots)
  claim schedule.keeps_windows(plan, result.slots)

  if not plan.prayers.any(prayer => prayer.is_hot) { return found }
  var standing = review.review(plan, found, closures)
  if not standing.is_acceptable { return found }

  var trials = start_trials(plan, closures)
  for edit trial in trials { trial.releases = found.releases() }

  for at in release_order(found) {
    group = plan.groups[at]
    if not plan.cells[group.start_cell].is_shaded { continue }
    prayer_end = standing.runs[0].crowd.parties[at].caught_until else continue

    // No hold that's still to be decided can change what happens before this group's release.
    given = release_of(found, at)
    trials.parallel_each((_, edit trial) => trial.run_until(plan, given.minute))

    later = later_releases(plan, group, given, prayer_end)
    standing = first_hold(plan, standing.schedule, closures, copy trials, at, later) else continue
    for edit trial in trials { trial.releases = standing.schedule.releases() }
  }

  standing.schedule
}

fn release_of(times: Schedule, at: Size) -> Release {
  :released(release) = times.slots[at] else panic("an acceptable schedule places every group")
  release
}

// Groups that are released in the same minute stay in the plan's order.
fn release_order(found: Schedule) -> List<Size> {
  List<Size>.filled_by(found.slots.size, at => at).sorted_by(at => release_of(found, at).minute)
}

// The permitted minutes that a group could be held until, each at the pace that it has.
fn later_releases(plan: Plan, group: Group, given: Release, prayer_end: Minute) -> List<Release> {
  var releases = List<Release>()
  for minute in given.minute + 1..=group.latest {
    if minute < prayer_end { continue }
    if schedule.slot_at(plan, group, Release { ..given, minute }) is :released(release) {
      releases.push(release)
    }
  }

  releases
}

// Reviews the schedule with this group at the first of these releases that will do. Only a whole
// review can pass one. The trials, which mustn't have released the group, just save most of those.
fn first_hold(
  plan: Plan,
  times: Schedule,
  closures: [Size],
  take trials: List<Trial>,
  at: Size,
  later: [Release],
) -> Review? {
  for batch in later.chunks(batch_size) {
    skip_to(plan, edit trials, at, batch[0])
    for tried, is_hopeless in parallel.map(
      batch,
      release => is_ruled_out(plan, trials, at, release),
    ) {
      if is_hopeless { continue }

      var held = copy times
      held.slots[at] = :released(batch[tried])
      reviewed = review.review(plan, held, closures)
      if reviewed.is_acceptable and reviewed.runs[0].crowd.parties[at].caught_until is none {
        return reviewed
      }
    }
  }

  none
}

// Whether this release would get the group caught, or cause a fault before all of the group is out.
fn is_ruled_out(plan: Plan, trials: [Trial], group: Size, release: Release) -> Bool {
  for paused in trials {
    var trial = copy paused
    trial.set_release(group, release)
    while trial.crowd.parties[group].last_out is none {
      for _ in 0..ticks_per_minute { trial.crowd.step(plan, trial.releases) }
      if trial.closed is none and trial.crowd.parties[group].caught_until is not none {
        return true
      }

      if not faults.faults_of(plan, trial.releases, trial.crowd).is_empty() { return true }
    }
  }

  false
}
