// Rehearses a schedule, and decides whether it's acceptable.

import ./clock { Minute }
import ./crowd { Crowd }
import ./faults { Fault }
import ./plan { Plan }
import ./schedule { Schedule }

// One rehearsal, run to its end.
pub data Run { closed: Size?, crowd: Crowd, faults: List<Fault> }

// The first run has every exit open, and each of the others has one closed.
pub data Review { schedule: Schedule, runs: List<Run>, is_acceptable: Bool }

fn run(plan: Plan, releases: [Minute?], closed: Size?) -> Run {
  ended = crowd.rehearse(plan, releases, closed)
  Run { closed, faults: faults.faults_of(plan, releases, ended), crowd: ended }
}

pub fn review(plan: Plan, take schedule: Schedule, closures: [Size]) -> Review {
  releases = schedule.releases()
  var runs: List<Run> = [run(plan, releases, none)]
  for exit in closures { runs.push(run(plan, releases, exit)) }

  is_acceptable =
    schedule.unplaced_count() == 0 and runs.all(each_run => each_run.faults.is_empty())
  Review { schedule, runs, is_acceptable }
}
