// Finds the first of a group's releases that passes every trial, without rehearsing those that are
// sure to fail. No shortcut here may change which one that is.

part of planner

// A release that failed this trial. So would any later one at the same pace, up to `recurs_until`.
data Failure { trial: Size, fault: faults.Fault, recurs_until: Tick }

// `suspect` is the trial that last failed a release after another had passed it. It will probably
// do so again, so it's run first.
fn first_safe_release(
  plan: Plan,
  take trials: List<Trial>,
  group: Size,
  releases: [Release],
  edit suspect: Size,
) -> Release? {
  var pending = Deque.of(copy releases), recurs_until = Map<Pace?, Tick>()
  loop {
    batch = next_batch(edit pending, recurs_until)
    skip_to(plan, edit trials, group, try batch.first())
    failures = parallel.map(batch, release => failure_of(plan, trials, group, release, suspect))
    run_first = suspect
    for tried, release in batch {
      failure = failures[tried] else return release
      recurs_until[release.pace] = failure.recurs_until
      if failure.trial != run_first { suspect = failure.trial }
    }
  }
}

// Takes the next few releases that aren't already known to fail.
fn next_batch(edit pending: Deque<Release>, recurs_until: Map<Pace?, Tick>) -> List<Release> {
  var batch = List<Release>()
  while batch.size < batch_size and pending.pop_front() is some(release) {
    is_known = recurs_until.get(release.pace) is some(until) and tick_of(release.minute) < until
    if not is_known { batch.push(release) }
  }

  batch
}

// Runs each trial in turn, from `suspect` on, until one shows a fault.
fn failure_of(
  plan: Plan,
  trials: [Trial],
  group: Size,
  release: Release,
  suspect: Size,
) -> Failure? {
  for turn in 0..trials.size {
    at = (suspect + turn) % trials.size
    var trial = copy trials[at]
    trial.set_release(group, release)
    fault = trial.first_fault(plan) else continue

    // While all is quiet, a later release makes the same walk, with less of its window left.
    ticks_to_fault = max(trial.crowd.tick - tick_of(release.minute), 0)
    repeats_until = trials[at].quiet_until(plan, group) - ticks_to_fault

    // A group is held back if its way is taken for the whole minute of its release.
    held_until = trials[at].way_taken_until(plan, group) - ticks_per_minute
    return Failure { trial: at, fault, recurs_until: max(repeats_until, held_until) }
  }

  none
}

// Before this tick, nothing can happen but this group's own walk over empty ground.
fn Trial.quiet_until(self, plan: Plan, group: Size) -> Tick {
  now = @crowd.tick
  if not @crowd.is_at_rest(plan) { return now }

  var until = Tick.max_value()
  for prayer in plan.prayers {
    if tick_of(prayer.end) > now { until = min(until, tick_of(prayer.start)) }
  }

  for other, given in @releases {
    release = given else continue
    for minute in [plan.groups[other].gathers, release.minute] {
      if other != group and tick_of(minute) > now { until = min(until, tick_of(minute)) }
    }
  }

  until
}

// Before this tick, none of this group can set off, as it's behind one that keeps to a pace.
fn Trial.way_taken_until(self, plan: Plan, group: Size) -> Tick {
  var minutes = 0
  for other, party in @crowd.parties {
    pace = @releases[other]?.pace else continue
    if party.stage is :released and @way_of(plan, other) == @way_of(plan, group) {
      minutes = max(minutes, (party.size - party.departed - 1) / pace)
    }
  }

  @crowd.tick + minutes * ticks_per_minute
}

// The cell that this group sets off into.
fn Trial.way_of(self, plan: Plan, group: Size) -> Size? {
  @crowd.parties[group].route.map(route => plan.routes[route].cells[1])
}
