// Tries a group's releases in turn, to find the first that works with the others as they stand. It
// skips those that are sure to fail, and no shortcut here may change which one it finds.

import parallel
import ./clock { Minute, Tick, tick_of, ticks_per_minute }
import ./crowd { Crowd }
import ./faults { Fault }
import ./plan { Group, Plan }
import ./release { Pace, Release }
import ./schedule { Obstacle, Schedule, Slot }

// How many releases are tried at once, each on its own core. It doesn't affect the result.
const batch_size = 4

// A rehearsal that's under way. A copy of it can go on with different times from here on.
type Trial { closed: Size?, releases: List<Release?>, crowd: Crowd }

// The trials that a release has to pass. The first has all exits open, and each of the others has
// one closed.
pub type Trials {
  all: List<Trial>,

  // The trial that last failed a release after another had passed it. It will probably do so again,
  // so it's run first. That only saves time.
  suspect: Size = 0,
}

// Why a release is being tried. Either way, any fault fails it.
pub type Purpose =
  | placing  // The trials have the last word, so they run to the end.
  | holding  // Being caught fails it too. A review comes next, so they stop once the group is out.

// A release that failed this trial. So would any later one at the same pace, up to `recurs_until`.
data Failure { trial: Size, recurs_until: Tick }

pub fn Trials.new(plan: Plan, closures: [Size], times: Schedule) -> Trials {
  var trials = Trials { all: [Trial.new(plan, none)] + closures.map(exit => Trial.new(plan, exit)) }
  for at, slot in times.slots {
    if slot is :released(release) { trials.set_release(at, release) }
  }

  trials
}

pub fn Trials.set_release(edit self, group: Size, release: Release) {
  for edit trial in @all { trial.set_release(group, release) }
}

// Stops just before this minute, so anything that happens in it or later can still be changed.
pub fn Trials.run_until(edit self, plan: Plan, minute: Minute) {
  @all.parallel_each((_, edit trial) => trial.run_until(plan, minute))
}

// Gives the group its first release that passes, or says what stopped it. The trials mustn't have
// reached the time that it gathers.
pub fn Trials.first_safe_slot(edit self, plan: Plan, at: Size) -> Slot {
  claim if result is :released(release) {
    plan.groups[at].earliest <= release.minute <= plan.groups[at].latest
  }

  group = plan.groups[at]
  permitted = permitted_releases(plan, group)
  if permitted.is_empty() { return :unplaced(:window_in_prayer) }

  var paused = copy self
  paused.skip_to(plan, at, permitted[0])
  safe = paused.first_accepted(plan, at, permitted, :placing, release => some(release))
  @suspect = paused.suspect  // It's a good guess for the next group too.
  if safe is some(release) { return schedule.slot_at(plan, group, release) }

  first = paused.obstacle_to(plan, at, permitted[0])
  if plan.paces.is_empty() { return :unplaced(:no_safe_time(first, none)) }
  :unplaced(:no_safe_time(first, paused.obstacle_to(plan, at, permitted[plan.paces.size])))
}

// In the order that they're tried: at each minute free, and then at each of the plan's paces.
fn permitted_releases(plan: Plan, group: Group) -> List<Release> {
  var releases = List<Release>()
  for minute in group.earliest..=group.latest {
    if schedule.slot_at(plan, group, Release { minute }) is :unplaced(_) { continue }
    releases.push(Release { minute })
    for pace in plan.paces { releases.push(Release { minute, pace }) }
  }

  releases
}

// What's reported of a release that has failed. It's from the first trial that fails it.
fn Trials.obstacle_to(self, plan: Plan, group: Size, release: Release) -> Obstacle {
  for paused in @all {
    failed = paused.run_to_failure(plan, group, release, :placing) else continue
    return Obstacle { release, closed: failed.closed, fault: failed.faults(plan)[0] }
  }

  panic("it has failed before")
}

// Offers `accept` each release that passes, until it returns something. The releases are in order
// of time, and the trials mustn't have reached the first. They stay where they are.
pub fn Trials.first_accepted<T>(
  edit self,
  plan: Plan,
  group: Size,
  releases: [Release],
  purpose: Purpose,
  accept: fn(Release) -> T?,
) -> T? {
  var ahead = copy self, next: Size = 0, recurs_until = Map<Pace?, Tick>()
  loop {
    batch = next_batch(releases, edit next, recurs_until)
    ahead.skip_to(plan, group, try batch.first())
    ahead.suspect = @suspect
    failures = parallel.map(batch, release => ahead.failure_of(plan, group, release, purpose))
    for tried, release in batch {
      if failures[tried] is some(failure) {
        recurs_until[release.pace] = failure.recurs_until
        if failure.trial != ahead.suspect { @suspect = failure.trial }
      } else if accept(release) is some(accepted) {
        return accepted
      }
    }
  }
}

// Takes the next few releases that aren't already known to fail, and moves `next` past them.
fn next_batch(
  releases: [Release],
  edit next: Size,
  recurs_until: Map<Pace?, Tick>,
) -> List<Release> {
  claim every release in result { releases.has(release) }

  var batch = List<Release>()
  while batch.size < batch_size and releases.get(next) is some(release) {
    next += 1
    is_known = recurs_until.get(release.pace) is some(until) and tick_of(release.minute) < until
    if not is_known { batch.push(release) }
  }

  batch
}

// Runs the trials up to this release, so that it and later ones can be tried from there.
fn Trials.skip_to(edit self, plan: Plan, group: Size, release: Release) {
  @set_release(group, release)
  @run_until(plan, release.minute)
}

// Runs each trial in turn, from the suspect on, until one fails.
fn Trials.failure_of(
  self,
  plan: Plan,
  group: Size,
  release: Release,
  purpose: Purpose,
) -> Failure? {
  for turn in 0..@all.size {
    at = (@suspect + turn) % @all.size
    paused = @all[at]
    failed = paused.run_to_failure(plan, group, release, purpose) else continue

    // While all is quiet, a later release makes the same walk, with less of its window left.
    ticks_to_failure = max(failed.crowd.tick - tick_of(release.minute), 0)
    repeats_until = paused.quiet_until(plan, group) - ticks_to_failure

    // A group is held back if its way is taken for the whole minute of its release.
    held_until = paused.way_taken_until(plan, group) - ticks_per_minute
    return Failure { trial: at, recurs_until: max(repeats_until, held_until) }
  }

  none
}

fn Trial.new(plan: Plan, closed: Size?) -> Trial {
  Trial { closed, releases: List.filled(plan.groups.size, none), crowd: Crowd.new(plan, closed) }
}

// No choice of time helps a group that has no open route. It's left for the review to report, so
// that it doesn't keep itself and the other groups from being placed.
fn Trial.set_release(edit self, group: Size, release: Release) {
  if @crowd.parties[group].route is not none { @releases[group] = release }
}

fn Trial.run_until(edit self, plan: Plan, minute: Minute) {
  while @crowd.tick + 1 < tick_of(minute) {
    @crowd.step(plan, @releases)
    @crowd.finish_minute(plan, @releases)
  }
}

// Runs a copy with this release, and looks at it at the start of each minute. Returns the copy as
// it stood when it was seen to fail, or none if it passes.
fn Trial.run_to_failure(
  self,
  plan: Plan,
  group: Size,
  release: Release,
  purpose: Purpose,
) -> Trial? {
  var trial = copy self
  trial.set_release(group, release)
  loop {
    trial.crowd.step(plan, trial.releases)
    if not trial.faults(plan).is_empty() { return trial }
    if purpose is :holding {
      // Being caught only counts with all exits open.
      party = trial.crowd.parties[group]
      if @closed is none and party.caught_until is not none { return trial }
      if party.last_out is not none { return none }
    }

    if trial.crowd.is_over(trial.releases) { return none }
    trial.crowd.finish_minute(plan, trial.releases)
  }
}

fn Trial.faults(self, plan: Plan) -> List<Fault> { faults.faults_of(plan, @releases, @crowd) }

// Before this tick, nothing can happen but this group's own walk over empty ground.
fn Trial.quiet_until(self, plan: Plan, group: Size) -> Tick {
  now = @crowd.tick
  if not @crowd.is_at_rest(plan) { return now }

  var until = Tick.max_value()
  for prayer in plan.prayers {
    if tick_of(prayer.end) > now { until = min(until, tick_of(prayer.start)) }
  }

  for other, given in @releases {
    release = given else continue
    for minute in [plan.groups[other].gathers, release.minute] {
      if other != group and tick_of(minute) > now { until = min(until, tick_of(minute)) }
    }
  }

  until
}

// Before this tick, none of this group can set off, as it's behind one that keeps to a pace.
fn Trial.way_taken_until(self, plan: Plan, group: Size) -> Tick {
  var minutes = 0
  for other, party in @crowd.parties {
    pace = @releases[other]?.pace else continue
    if party.stage is :released and @way_of(plan, other) == @way_of(plan, group) {
      minutes = max(minutes, (party.size - party.departed - 1) / pace)
    }
  }

  @crowd.tick + minutes * ticks_per_minute
}

// The cell that this group sets off into.
fn Trial.way_of(self, plan: Plan, group: Size) -> Size? {
  @crowd.parties[group].route.map(route => plan.routes[route].cells[1])
}
