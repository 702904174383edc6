// Rehearses a schedule, and decides whether it's acceptable.

import ./clock { Minute }
import ./crowd { Crowd }
import ./faults { Fault }
import ./plan { Plan }
import ./schedule { Schedule, keeps_windows }

// One rehearsal, run to its end.
pub data Run { closed: Size?, crowd: Crowd, faults: List<Fault> }

// The first run has every exit open, and each of the others has one closed.
pub data Review { schedule: Schedule, runs: List<Run>, is_acceptable: Bool }

// If the run shows no fault, it kept to the limit and everyone who was scheduled got out.
spec fn Run.is_sound(self, plan: Plan, releases: [Minute?]) -> Bool {
  @crowd.follows(plan, @closed)
    and @crowd.has_every_tick(plan)
    and @crowd.peaks_cover_history()
    and if @faults.is_empty() {
      faults.kept_to_limit(plan, @crowd)
        and plan.groups.size <= releases.size
        and every at, group in plan.groups {
          if releases[at] is not none { @crowd.parties[at].out == group.size }
        }
    }
}

fn run(plan: Plan, releases: [Minute?], closed: Size?) -> Run {
  claim result.closed == closed and result.is_sound(plan, releases)

  ended = crowd.rehearse(plan, releases, closed)
  Run { closed, faults: faults.faults_of(plan, releases, ended), crowd: ended }
}

pub fn review(plan: Plan, take schedule: Schedule, closures: [Size]) -> Review {
  proved require keeps_windows(plan, schedule.slots)
  claim keeps_windows(plan, result.schedule.slots)
  claim result.runs.size == closures.size + 1 and result.runs[0].closed is none
  claim every at, exit in closures { result.runs[at + 1].closed == exit }
  claim every each_run in result.runs { each_run.crowd.follows(plan, each_run.closed) }

  // In every run of an acceptable schedule, nowhere is over the limit and everybody gets out.
  claim if result.is_acceptable {
    every each_run in result.runs {
      faults.kept_to_limit(plan, each_run.crowd)
        and every at, group in plan.groups { each_run.crowd.parties[at].out == group.size }
    }
  }

  // Counting heads, and not trusting the peaks, no cell is over the limit at any tick.
  claim every each_run in result.runs { each_run.crowd.has_every_tick(plan) }
  claim if result.is_acceptable {
    every each_run in result.runs {
      every snapshot in each_run.crowd.history() {
        every at, cell in plan.cells {
          snapshot.people_in(at) * 100 * 10_000 <= plan.density_limit * cell.area_cm2
        }
      }
    }
  }

  releases = schedule.releases()
  var runs: List<Run> = [run(plan, releases, none)]
  for exit in closures {
    invariant every each_run in runs { each_run.is_sound(plan, releases) }

    runs.push(run(plan, releases, exit))
  }

  is_acceptable =
    schedule.unplaced_count() == 0 and runs.all(each_run => each_run.faults.is_empty())
  Review { schedule, runs, is_acceptable }
}
