// Decides how many whole people may cross from one cell into the next during a tick.

import ./cells { Cell, one_person }

// What an empty cell starts with, so that the first to leave it are rounded to the nearest person.
// If it kept what the last crowd left over, so would each cell along the walkway, and whoever came
// up short in one would be held for a tick in them all.
const fresh_sending = one_person / 2

// What a cell can take in during a tick, in thousandths of a person, while it holds this many
// people. This is slow to work out, so it's kept until the number of people changes.
data Limits { people: Int, room: Int, rate: Int }

fn Limits.new(cell: Cell, people: Int) -> Limits {
  room = cell.room(people) * one_person

  // A waiting area fills as fast as people come.
  rate = if cell.stretch is some(stretch) { stretch.receiving_rate(people) } else { room }
  Limits { people, room, rate }
}

// What a cell may still send and take in this tick, in thousandths of a person. Up to a person of
// each is carried over, so a rate of half a person lets one through every second tick.
type Allowance {
  sending: Int = fresh_sending,
  receiving: Int = one_person,
  is_blocked: Bool = false,    // Someone at the front can't move on, so nobody behind them can.
  is_taken: Bool = false,      // A group is still setting off into this cell, so no later one can.
  first_sender: Size? = none,  // The first cell to send this one somebody in this tick.
  limits: Limits,
}

data Crossing { from: Size, to: Size }

pub type Flow {
  allowances: List<Allowance>,
  crossings: List<Crossing> = [],  // Where anybody has crossed in this tick, each listed once.
}

pub fn Flow.new(ground: [Cell]) -> Flow {
  Flow { allowances: ground.map(cell => Allowance { limits: Limits(cell, 0) }) }
}

// Starts a tick. Every rate comes from how full the cells are before anyone has moved.
pub fn Flow.start_tick(edit self, ground: [Cell], loads: [Int]) {
  var owed = List.filled(ground.size, 0)
  for crossing in @crossings {
    from = crossing.from
    owed[crossing.to] += @allowances[from].remainder(ground[from], loads[from])
  }

  @crossings.clear()
  for at, cell in ground { @allowances[at].renew(cell, loads[at], owed[at]) }
}

// Whether starting another tick would change nothing.
pub fn Flow.is_settled(self, ground: [Cell], loads: [Int]) -> Bool {
  var next = copy self
  next.start_tick(ground, loads)
  next == self
}

// Keeps everyone in this cell where they are for the rest of the tick. Others can still walk in.
pub fn Flow.halt(edit self, cell: Size) { @allowances[cell].is_blocked = true }

pub fn Flow.is_blocked(self, cell: Size) -> Bool { @allowances[cell].is_blocked }

pub spec fn Flow.is_taken(self, cell: Int) -> Bool { @allowances.get(cell)?.is_taken else false }

fn Allowance.carried_over(self) -> Int { min(@sending, one_person - 1) }

// How much more a cell would have sent by now, if it could send fractions of people. It's negative
// if rounding has sent somebody early.
fn Allowance.remainder(self, cell: Cell, people: Int) -> Int {
  if cell.stretch is none or people == 0 { 0 } else { @carried_over() - fresh_sending }
}

// `owed` is the remainders of the cells that have just sent this one somebody.
fn Allowance.renew(edit self, cell: Cell, people: Int, owed: Int) {
  if @limits.people != people { @limits = Limits(cell, people) }
  @is_blocked = false
  @is_taken = false
  @first_sender = none
  @receiving = min(min(@receiving, one_person) + @limits.rate, @limits.room)
  @sending = if people == 0 {
    fresh_sending
  } else if cell.stretch is some(stretch) {
    // Going by whole people, each cell would take the last one's rounding for a real change in the
    // crowd, and the errors would grow along the road.
    exact_load = people * one_person - @remainder(cell, people) + owed
    @carried_over() + stretch.sending_rate(exact_load)
  } else {
    people * one_person
  }
}

// Returns how many of these people get through. `to` is none if they're leaving by an exit.
// Those who ask first are served first.
pub fn Flow.let_through(edit self, ground: [Cell], from: Size, to: Size?, people: Size) -> Size {
  claim result <= people
  claim every cell: Int { @is_taken(cell) == (old self).is_taken(cell) }

  if @allowances[from].is_blocked { return 0 }
  var going = min(people, @allowances[from].sending / one_person)
  if to is some(next) {
    room = @allowances[next].receiving / one_person
    if room < going {
      going = room

      // In a waiting area, people can walk around a queue to reach another walkway.
      @allowances[from].is_blocked = ground[from].stretch is not none
    }

    @allowances[next].receiving -= going * one_person
    if going > 0 { @note_crossing(from, next) }
  }

  @allowances[from].sending -= going * one_person
  going
}

// The list is only searched at a merge, as it can be as long as the road.
fn Flow.note_crossing(edit self, from: Size, to: Size) {
  claim every cell: Int { @is_taken(cell) == (old self).is_taken(cell) }

  if @allowances[to].first_sender is some(first) {
    if first != from { @crossings.push_unique(Crossing { from, to }) }
  } else {
    @allowances[to].first_sender = from
    @crossings.push(Crossing { from, to })
  }
}

// Returns how many of a group set off, of those who are waiting where it gathered. Until the last
// of them has, no group that asks later can set off the same way, though others can pass through.
pub fn Flow.let_set_off(
  edit self,
  ground: [Cell],
  from: Size,
  to: Size,
  waiting: Size,
  turns: Size,
) -> Size {
  claim result <= turns
  claim if (old self).is_taken(to) { result == 0 }
  claim every cell: Int {
    @is_taken(cell) == ((old self).is_taken(cell) or (cell == to and result < waiting))
  }

  if @allowances[to].is_taken { return 0 }
  going = @let_through(ground, from, to, turns)
  @allowances[to].is_taken = going < waiting
  going
}
