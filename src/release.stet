// When a group is let out of its waiting area, and how fast.

import ./clock { Minute, Tick, tick_of, ticks_per_minute }

// The most people of a group who may set off in a minute.
pub type Pace = Int where 20 <= it <= 100_000

// A group with no pace is free, and files out as fast as its walkway takes it.
pub data Release { minute: Minute, pace: Pace? = none }

// How many of those who are waiting may set off in this tick. That depends only on the clock, so
// turns that go unused are lost.
pub fn Release.may_set_off(self, waiting: Size, tick: Tick) -> Size {
  claim result <= waiting
  claim if @pace is not none { result <= @turns_before(tick + 1) - @turns_before(tick) }

  pace = @pace else return waiting
  elapsed = tick - tick_of(@minute)
  min(waiting, turns_in(pace, elapsed + 1) - turns_in(pace, elapsed))
}

// How many turns there are in the first ticks from a release.
fn turns_in(pace: Pace, ticks: Int) -> Int { (pace * ticks).ceil_div(ticks_per_minute) }

// How many turns the pace has given before this tick.
pub spec fn Release.turns_before(self, tick: Int) -> Int {
  ((@pace else 0) * (tick - @minute * 20)).ceil_div(20)
}

pub proof fn a_minute_has_one_pace(release: Release, from: Int, to: Int) {
  about release.turns_before(from), release.turns_before(to)
  claim if release.pace is some(pace) and to - from <= 20 {
    release.turns_before(to) - release.turns_before(from) <= pace
  }
}
