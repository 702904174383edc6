// Rehearses a schedule, and decides whether it's acceptable.

import ./crowd { Crowd }
import ./faults { Fault }
import ./plan { Plan }
import ./schedule { Schedule }

// One rehearsal, run to its end.
pub data Run { crowd: Crowd, faults: List<Fault> }

pub data Review { schedule: Schedule, runs: List<Run>, is_acceptable: Bool }

pub fn review(plan: Plan, take schedule: Schedule) -> Review {
  releases = schedule.releases()
  ended = crowd.rehearse(plan, releases)
  runs: List<Run> = [Run { faults: faults.faults_of(plan, releases, ended), crowd: ended }]
  is_acceptable = schedule.unplaced_count() == 0 and runs.all(run => run.faults.is_empty())
  Review { schedule, runs, is_acceptable }
}
