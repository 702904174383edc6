// Decides how many whole people may cross from one cell into the next during a tick.

import ./cells { Cell, one_person }

// What an empty cell starts with, so that the first to leave it are rounded to the nearest person.
// If it kept what the last crowd left over, so would each cell along the walkway, and whoever came
// up short in one would be held for a tick in them all.
const fresh_sending = one_person / 2

// Each list has an entry for each cell. Amounts are in thousandths of a person. Up to a person is
// carried over, so a rate of half a person lets one through every second tick.
pub type Flow {
  sending: List<Int>,      // What it may still send in this tick.
  blocked: List<Bool>,     // Someone at its front can't move on, so nobody behind them can.
  senders: List<Senders>,  // The cells that have sent it somebody in this tick.
  inlets: List<Inlet>,
} where sending.size == blocked.size == senders.size == inlets.size

// A set of cells. Only a merge needs a list, and one for every cell would slow a rehearsal down.
type Senders = nobody | one(Size) | several(List<Size>)

fn Senders.add(edit self, cell: Size) {
  match self {
    :nobody => self = :one(cell)
    :one(first) => if first != cell { self = :several([first, cell]) }
    :several(cells) => if not cells.has(cell) { self = :several(cells + [cell]) }
  }
}

inline fn Senders.sum(self, amount: fn(Size) -> Int) -> Int {
  match self {
    :nobody => 0
    :one(cell) => amount(cell)
    :several(cells) => cells.sum(cell => amount(cell))
  }
}

// The way into a cell.
type Inlet {
  receiving: Int = one_person,  // What it may still take in during this tick.
  is_taken: Bool = false,       // A group is still setting off into this cell, so no later one can.
  intake: Intake,
}

// What a cell can take in during a tick, while it holds this many people. This is slow to work out,
// so it's kept until the number of people changes.
data Intake { people: Int, room: Int, receiving_rate: Int }

fn Intake.new(cell: Cell, people: Int) -> Intake {
  room = cell.room(people) * one_person

  // A waiting area fills as fast as people come.
  receiving_rate = if cell.stretch is some(stretch) { stretch.receiving_rate(people) } else { room }
  Intake { people, room, receiving_rate }
}

pub fn Flow.new(ground: [Cell]) -> Flow {
  Flow {
    sending: List.filled(ground.size, fresh_sending),
    blocked: List.filled(ground.size, false),
    senders: List.filled(ground.size, Senders.nobody),
    inlets: ground.map(cell => Inlet { intake: Intake(cell, 0) }),
  }
}

// Starts a tick. Every rate comes from how full the cells are before anyone has moved.
pub fn Flow.start_tick(edit self, ground: [Cell], loads: [Int]) {
  require ground.size == loads.size == @inlets.size

  // This is a new list, as an exact load goes by what the last tick left in other cells.
  var sending = List.filled(ground.size, fresh_sending)
  for at, people in loads {
    @inlets[at].renew(ground[at], people)
    if people == 0 { continue }  // An empty cell can't have had a sender.
    sending[at] = @renewed_sending(ground, loads, at)
    @senders[at] = :nobody
  }

  @sending = sending
  @blocked.fill(false)
}

// Whether starting another tick would change nothing.
pub fn Flow.is_settled(self, ground: [Cell], loads: [Int]) -> Bool {
  var next = copy self
  next.start_tick(ground, loads)
  next == self
}

// Keeps everyone in this cell where they are for the rest of the tick. Others can still walk in.
pub fn Flow.halt(edit self, cell: Size) { @blocked[cell] = true }

pub fn Flow.is_blocked(self, cell: Size) -> Bool { @blocked[cell] }

pub spec fn Flow.is_taken(self, cell: Int) -> Bool { @inlets.get(cell)?.is_taken else false }

fn Inlet.renew(edit self, cell: Cell, people: Int) {
  if @intake.people != people { @intake = Intake(cell, people) }
  @receiving = min(min(@receiving, one_person) + @intake.receiving_rate, @intake.room)
  @is_taken = false
}

// What a cell that isn't empty may send in the coming tick.
inline fn Flow.renewed_sending(self, ground: [Cell], loads: [Int], at: Size) -> Int {
  stretch = ground[at].stretch else return loads[at] * one_person
  @carried_over(at) + stretch.sending_rate(@exact_load(ground, loads, at))
}

// What a cell would hold if neither it nor its senders had rounded. Going by whole people, each
// cell would take the last one's rounding for a real change in the crowd, and the errors would grow
// along the road.
fn Flow.exact_load(self, ground: [Cell], loads: [Int], at: Size) -> Int {
  owed = @senders[at].sum(sender => @remainder(ground, loads, sender))
  loads[at] * one_person - @remainder(ground, loads, at) + owed
}

// How much more a cell would have sent by now, if it could send fractions of people. It's negative
// if rounding has sent somebody early.
fn Flow.remainder(self, ground: [Cell], loads: [Int], at: Size) -> Int {
  if ground[at].stretch is none or loads[at] == 0 { 0 } else { @carried_over(at) - fresh_sending }
}

fn Flow.carried_over(self, at: Size) -> Int { min(@sending[at], one_person - 1) }

// Returns how many of these people get through. `to` is none if they're leaving by an exit.
// Those who ask first are served first.
pub fn Flow.let_through(edit self, ground: [Cell], from: Size, to: Size?, people: Size) -> Size {
  claim result <= people
  claim every cell: Int { @is_taken(cell) == (old self).is_taken(cell) }

  if @blocked[from] { return 0 }
  var going = min(people, @sending[from] / one_person)
  if to is some(next) {
    if @inlets[next].receiving < going * one_person {
      going = @inlets[next].receiving / one_person

      // In a waiting area, people can walk around a queue to reach another walkway.
      @blocked[from] = ground[from].stretch is not none
    }

    @inlets[next].receiving -= going * one_person
    if going > 0 { @senders[next].add(from) }
  }

  @sending[from] -= going * one_person
  going
}

// Returns how many of a group set off, of those who are waiting where it gathered. Until the last
// of them has, no group that asks later can set off the same way, though others can pass through.
pub fn Flow.let_set_off(
  edit self,
  ground: [Cell],
  from: Size,
  to: Size,
  waiting: Size,
  turns: Size,
) -> Size {
  claim result <= turns
  claim if (old self).is_taken(to) { result == 0 }
  claim every cell: Int {
    @is_taken(cell) == ((old self).is_taken(cell) or (cell == to and result < waiting))
  }

  if @inlets[to].is_taken { return 0 }
  going = @let_through(ground, from, to, turns)
  @inlets[to].is_taken = going < waiting
  going
}
