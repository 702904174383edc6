// When a group is let out of its waiting area, and how fast.

import ./clock { Minute, Tick, tick_of, ticks_per_minute }

// The most people of a group who may set off in a minute.
pub type Pace = Int where 20 <= it <= 100_000

// A group with no pace is free, and files out as fast as its walkway takes it.
pub data Release { minute: Minute, pace: Pace? = none }

// How many of those who are waiting may set off in this tick. That depends only on the clock, so
// turns that go unused are lost.
pub fn Release.may_set_off(self, waiting: Size, tick: Tick) -> Size {
  pace = @pace else return waiting
  elapsed = tick - tick_of(@minute)
  min(waiting, turns_in(pace, elapsed + 1) - turns_in(pace, elapsed))
}

// How many turns there are in the first ticks from a release.
fn turns_in(pace: Pace, ticks: Int) -> Int { (pace * ticks).ceil_div(ticks_per_minute) }
