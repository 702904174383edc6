// The pieces of ground that a crowd is stepped through, and how fast people can cross them.
//
// Speeds follow Weidmann's curve (Transporttechnik der Fussgänger, 1993), and the rates at which a
// cell sends and receives people follow Daganzo's cell transmission model.

import ./clock { tick_seconds }

// Hundredths of a person per square metre.
pub type Density = Int

// At this density a crowd stops, and nobody else can walk into it.
pub const jam_density = 540

// The highest limit that a plan may set. A jammed cell is always over it.
pub const highest_limit = 500

// At this density a walkway carries the most people.
const critical_density = 175

// Above this density people only shuffle, so they're taken to be in a queue.
const queue_density = 200

const free_speed_mm = 1340

// Rates are in thousandths of a person per tick.
pub const one_person = 1000

// Millimetres per second on the level, at each density.
const speeds_mm: List<Int> = List.filled_by(jam_density + 1, density => weidmann_speed_mm(density))

fn weidmann_speed_mm(density: Density) -> Int {
  if density == 0 { return free_speed_mm }
  spare_area = 100.0 / F64(density) - 100.0 / F64(jam_density)
  speed = F64(free_speed_mm) * (1.0 - (-1.913 * spare_area).exp())
  speed.round().to_int() else panic("a speed is at most the free speed")
}

// Walking speed, as a percentage of the speed on the level.
pub type SpeedPercent = Int where 50 <= it <= 100

// A waiting area is one cell, and a walkway is a row of them.
pub data Cell {
  area_cm2: Int,
  stretch: Stretch?,  // This is none for a waiting area.
  ends_walkway: Bool = false,
  is_shaded: Bool = false,
} where area_cm2 > 0

pub data Stretch { length_cm: Int, width_cm: Int, speed_percent: SpeedPercent } where length_cm > 0

pub fn waiting_area(area_cm2: Int) -> Cell { Cell { area_cm2, stretch: none } }

// How far someone on their own walks in a tick, on the level.
const level_stride_cm = free_speed_mm * tick_seconds / 10

// A walkway has to hold a whole cell, or it would be rehearsed with ground that it doesn't have.
pub type WalkwayCm = Int where it >= level_stride_cm

// Cuts a walkway into cells of one step each, and leaves out the length that's left over. Longer
// cells would thin a crowd out, by an amount that depends on where the road happens to be split.
pub fn walkway(length_cm: WalkwayCm, width_cm: Int, speed_percent: SpeedPercent) -> List<Cell> {
  // A crowd would look thinner than it is if the cells covered more ground than the walkway.
  claim result.sum(cell => cell.area_cm2) <= length_cm * width_cm

  // However a road is drawn, each cell is one step long, and less than a step is left over.
  spec step_cm = (402 * speed_percent).ceil_div(100)
  claim every cell in result {
    cell.stretch?.length_cm == step_cm and cell.area_cm2 == step_cm * width_cm
  }

  claim 0 <= length_cm - result.size * step_cm < step_cm

  stride_cm = (level_stride_cm * speed_percent).ceil_div(100)
  count = length_cm / stride_cm
  stretch = Stretch { length_cm: stride_cm, width_cm, speed_percent }
  area_cm2 = stretch.length_cm * width_cm
  List.filled_by(count, at => Cell { area_cm2, stretch, ends_walkway: at == count - 1 })
}

// Rounds up, so that a crowd that's over a limit never looks as if it's at the limit.
pub fn Cell.density(self, people: Int) -> Density { (people * 1_000_000).ceil_div(@area_cm2) }

// Whether someone who stays in this cell for a tick is waiting, and not just walking through it.
pub fn Cell.is_for_waiting(self, people: Int) -> Bool {
  @stretch is none or people * 1_000_000 > queue_density * @area_cm2
}

// How many more people can walk in before the cell is jammed. A waiting area can be fuller than
// that, since its own groups gather there whether or not they fit.
pub fn Cell.room(self, people: Int) -> Int {
  // No limit lets a jam pass for safe.
  claim if result <= 0 { people * 100 * 10_000 > highest_limit * @area_cm2 }

  // In whole people, a cell of under 2.5 m² could otherwise be full while it's still within a
  // limit.
  most = max(@area_cm2 * jam_density / 1_000_000, @area_cm2 * highest_limit / 1_000_000 + 1)
  max(most - people, 0)
}

// What a stretch of walkway can pass on during a tick, given its load in thousandths of a person.
// A thin crowd leaves at its own speed, and a dense one as a full stream.
pub fn Stretch.sending_rate(self, load: Int) -> Int {
  density = @density(load)
  if density < critical_density { @walking_rate(load, density) } else { @full_stream() }
}

// What it can take in. A thin crowd lets a full stream in. A dense one lets people in only as fast
// as it shuffles, which is how a queue spreads backward.
pub fn Stretch.receiving_rate(self, people: Int) -> Int {
  load = people * one_person
  density = @density(load)
  if density < critical_density { @full_stream() } else { @walking_rate(load, density) }
}

// The last person into a very small cell can take it past the jam density.
fn Stretch.density(self, load: Int) -> Density {
  min(load * (1_000_000 / one_person) / (@length_cm * @width_cm), jam_density)
}

fn Stretch.walking_rate(self, load: Int, density: Density) -> Int {
  load * speeds_mm[density] * tick_seconds * @speed_percent / (@length_cm * one_person)
}

fn Stretch.full_stream(self) -> Int {
  critical_density * speeds_mm[critical_density] * tick_seconds * @speed_percent * @width_cm
    / 1_000_000
}
