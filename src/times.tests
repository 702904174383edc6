// Short ways for tests to write releases, and to review them.

import ./clock { Minute }
import ./plan { Plan }
import ./release { Pace, Release }
import ./review { Review }
import ./schedule { Schedule }

// Most samples open their windows at 08:00, and those with a midday prayer soon after 12:00.
pub const eight = 8 * 60
pub const noon = 12 * 60

pub fn free_at(minute: Minute) -> Release { Release { minute } }

pub fn paced_at(minute: Minute, pace: Pace) -> Release { Release { minute, pace } }

// Releases each group freely at its minute, if it has one.
pub fn free(minutes: [Minute?]) -> List<Release?> {
  minutes.map(given => given.map(minute => free_at(minute)))
}

// Reviews the schedule that releases each group freely at its minute.
pub fn review_at(plan: Plan, minutes: [Minute], closures: [Size] = []) -> Review {
  slots = List.filled_by(
    plan.groups.size,
    at => schedule.slot_at(plan, plan.groups[at], free_at(minutes[at])),
  )
  review.review(plan, Schedule { slots }, closures)
}
