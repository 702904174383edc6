// Rehearses a schedule, and decides whether it's acceptable.

import ./clock { tick_of, tick_seconds }
import ./crowd { Crowd, Snapshot }
import ./faults { Fault }
import ./plan { Group, Plan }
import ./release { Release }
import ./schedule { Schedule, Slot, keeps_windows }

// One rehearsal, run to its end.
pub data Run { closed: Size?, crowd: Crowd, faults: List<Fault> }

// The first run has every exit open, and each of the others has one closed. Only `review` makes
// one of these, so no other code can call a schedule acceptable.
pub type Review {
  pub readonly schedule: Schedule,
  pub readonly runs: List<Run>,
  pub readonly is_acceptable: Bool,
}

// If the run shows no fault, it kept to the limit and everyone who was scheduled got out.
spec fn Run.is_sound(self, plan: Plan, releases: [Release?]) -> Bool {
  @crowd.is_rehearsal_of(plan, releases, @closed)
    and @crowd.now().follows(plan, @closed)
    and if @faults.is_empty() {
      faults.kept_to_limit(plan, @crowd)
        and plan.groups.size <= releases.size
        and every at, group in plan.groups {
          if releases[at] is some(release) {
            @crowd.parties[at].out == group.size
              and faults.was_prompt_and_close(plan, @crowd.parties[at], release, @crowd.tick)
              and faults.left_whole(plan, at, @crowd.parties[at], @crowd.tick)
          }
        }
    }
}

// Nobody in the group is released before its time, and from then on all of it is, unless it has no
// route. From when it gathers until then, all of it counts in its waiting area.
spec fn keeps_slot(snapshot: Snapshot, at: Int, group: Group, slot: Slot) -> Bool {
  party = snapshot.parties.get(at) else return false
  :released(release) = slot else return snapshot.released(at) == 0
  if snapshot.tick >= tick_of(release.minute) and party.route is not none {
    return snapshot.released(at) == group.size
  }

  snapshot.released(at) == 0
    and if snapshot.tick >= tick_of(group.gathers) {
      snapshot.people_in(group.start_cell) >= group.size
    }
}

// If any of a group has set off, so has all of each that was released earlier along the same
// walkway, or in the same minute and is earlier in the plan.
spec fn sets_off_in_order(snapshot: Snapshot, plan: Plan, slots: [Slot]) -> Bool {
  every first, group in plan.groups {
    every second, slot in slots {
      if slots.get(first) is some(:released(ahead))
          and slot is :released(behind)
          and (ahead.minute < behind.minute or (ahead.minute == behind.minute and first < second))
          and snapshot.share_a_way(plan, first, second)
          and snapshot.departed(second) > 0 {
        snapshot.departed(first) == group.size
      }
    }
  }
}

// Puts a rehearsal's rules in terms of the schedule that it followed.
proof fn rules_hold_for_slots(snapshot: Snapshot, plan: Plan, schedule: Schedule, closed: Size?) {
  spec is_kept =
    snapshot.keeps_rules(plan, schedule.releases(), closed) and keeps_windows(plan, schedule.slots)
  claim if is_kept { sets_off_in_order(snapshot, plan, schedule.slots) }
  claim if is_kept {
    every at, slot in schedule.slots { keeps_slot(snapshot, at, plan.groups[at], slot) }
  }
}

fn run(plan: Plan, releases: [Release?], closed: Size?) -> Run {
  proved require crowd.follow_gathering(plan, releases) and plan.groups_start_on_routes()
  claim result.closed == closed and result.is_sound(plan, releases)

  ended = crowd.rehearse(plan, releases, closed)
  Run { closed, faults: faults.faults_of(plan, releases, ended), crowd: ended }
}

pub fn review(plan: Plan, take schedule: Schedule, closures: [Size]) -> Review {
  proved require plan.fits_together() and keeps_windows(plan, schedule.slots)
  claim result.schedule == old schedule and keeps_windows(plan, result.schedule.slots)
  claim result.runs.size == closures.size + 1 and result.runs[0].closed is none
  claim every at, exit in closures { result.runs[at + 1].closed == exit }
  claim every each_run in result.runs {
    each_run.crowd.is_rehearsal_of(plan, result.schedule.releases(), each_run.closed)
      and each_run.crowd.now().follows(plan, each_run.closed)
  }

  // Whatever the verdict, every run keeps to the times that the schedule shows.
  claim every each_run in result.runs {
    every snapshot in each_run.crowd.history() {
      every at, slot in result.schedule.slots { keeps_slot(snapshot, at, plan.groups[at], slot) }
    }
  }

  // Nobody ever sets foot on a walkway that ends at the closed exit.
  claim every each_run in result.runs {
    every snapshot in each_run.crowd.history() {
      every parcel in snapshot.parcels {
        if each_run.closed is some(exit) { not plan.leads_out_by(parcel.cell, exit) }
      }
    }
  }

  // Counting heads, no more of a group set off in any 60 seconds than its pace.
  claim every each_run in result.runs {
    every at, slot in result.schedule.slots {
      if slot is :released(release) { each_run.crowd.keeps_pace(at, release) }
    }
  }

  // Counting heads, groups that set off along one walkway do so one after the other.
  claim every each_run in result.runs {
    every snapshot in each_run.crowd.history() {
      sets_off_in_order(snapshot, plan, result.schedule.slots)
    }
  }

  // In every run of an acceptable schedule, nowhere is over the limit and everybody gets out.
  claim if result.is_acceptable {
    every each_run in result.runs {
      faults.kept_to_limit(plan, each_run.crowd)
        and every at, group in plan.groups { each_run.crowd.parties[at].out == group.size }
    }
  }

  // Every group of an acceptable schedule is placed, sets off on time and stays together.
  claim if result.is_acceptable {
    every each_run in result.runs {
      every at, slot in result.schedule.slots {
        slot is :released(release)
          and faults.was_prompt_and_close(
            plan,
            each_run.crowd.parties[at],
            release,
            each_run.crowd.tick,
          )
      }
    }
  }

  // Counting heads, nobody has set off when their window opens, and everybody has when it closes.
  claim if result.is_acceptable {
    every each_run in result.runs {
      every snapshot in each_run.crowd.history() {
        every at, group in plan.groups {
          (if snapshot.tick * tick_seconds <= group.earliest * 60 { snapshot.departed(at) == 0 })
            and if snapshot.tick * tick_seconds >= (group.latest + 1) * 60 {
              snapshot.departed(at) == group.size
            }
        }
      }
    }
  }

  // Counting heads, all of a group or none has set off whenever its waiting area is at prayer.
  claim if result.is_acceptable {
    every each_run in result.runs {
      every snapshot in each_run.crowd.history() {
        every at, group in plan.groups {
          if plan.is_at_prayer(group.start_cell, snapshot.tick * tick_seconds) {
            snapshot.departed(at) == 0 or snapshot.departed(at) == group.size
          }
        }
      }
    }
  }

  // Counting heads, and not trusting the peaks, no cell is over the limit at any tick.
  claim if result.is_acceptable {
    every each_run in result.runs {
      every snapshot in each_run.crowd.history() {
        every at, cell in plan.cells {
          snapshot.people_in(at) * 100 * 10_000 <= plan.density_limit * cell.area_cm2
        }
      }
    }
  }

  releases = schedule.releases()
  var runs: List<Run> = [run(plan, releases, none)]
  for exit in closures {
    invariant every each_run in runs { each_run.is_sound(plan, releases) }

    runs.push(run(plan, releases, exit))
  }

  prove every each_run in runs {
    every snapshot in each_run.crowd.history() {
      sets_off_in_order(snapshot, plan, schedule.slots)
        and every at, slot in schedule.slots { keeps_slot(snapshot, at, plan.groups[at], slot) }
    }
  } by {
    rules_hold_for_slots(snapshot, plan, schedule, each_run.closed)
  }

  is_acceptable =
    schedule.unplaced_count() == 0 and runs.all(each_run => each_run.faults.is_empty())
  Review { schedule, runs, is_acceptable }
}
