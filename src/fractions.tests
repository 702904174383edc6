// Walks a lone group along a level road in fractions of people, to test how far whole people move
// its peak. It shares nothing with the real code, so don't tidy this by calling that.

import ./crowd
import ./release { Pace, Release }
import ./samples { Leg }

// A level road, and a gate of one cell at its end.
data Walk { length_m: Int, width_cm: Int, gate_cm: Int, size: Int, pace: Pace? = none }

// At each hundredth of a person per m², the share of a cell's crowd that walks out of it in a step.
// That's Weidmann's speed, to the millimetre a second, over the free speed.
const shares: List<F64> = List.filled_by(541, hundredths => {
  if hundredths == 0 { return 1.0 }
  (1340.0 * (1.0 - (-1.913 * (100.0 / F64(hundredths) - 1.0 / 5.4)).exp())).round() / 1340.0
})

// How many people a cell of this area can send, and can take in, during a step.
fn rates(people: F64, area: F64) -> (F64, F64) {
  hundredths = (100.0 * people / area).floor().to_int(0, 540) else panic("a cell is overfull")
  walking = people * shares[hundredths]
  full_stream = 1.75 * area * shares[175]
  if hundredths < 175 { (walking, full_stream) } else { (full_stream, walking) }
}

// The road's peak, in people per m².
fn Walk.peak_in_fractions(self) -> F64 {
  gate = @length_m * 100 / 402
  road_area = 4.02 * F64(@width_cm) / 100.0
  gate_area = 4.02 * F64(@gate_cm) / 100.0
  turns = if @pace is some(pace) { F64(pace) / 20.0 } else { F64.infinity() }

  var cells = List.filled(gate + 1, 0.0), in_camp = F64(@size), out = 0.0, peak = 0.0
  while out < F64(@size) - 0.01 {
    var offered = min(in_camp, turns)
    for at in 0..=gate {
      (sending, receiving) = rates(cells[at], if at == gate { gate_area } else { road_area })
      crossing = min(offered, receiving)
      cells[at] += crossing
      if at == 0 {
        in_camp -= crossing
      } else {
        cells[at - 1] -= crossing
        peak = max(peak, cells[at - 1])
      }

      offered = sending
    }

    cells[gate] -= offered
    out += offered
  }

  peak / road_area
}

fn Walk.peak_in_whole_people(self) -> F64 {
  road = Leg { length_cm: 100 * @length_m, width_cm: @width_cm }
  plan = samples.corridor([road, Leg { length_cm: 500, width_cm: @gate_cm }], [@size])
  ended = crowd.rehearse(plan, [Release { minute: 8 * 60, pace: @pace }])
  place = plan.places[1]
  people = ended.peaks[place.first_cell..place.end_cell].map(peak => peak.people).max()
    else panic("a road has a cell")
  F64(people) / (4.02 * F64(@width_cm) / 100.0)
}

fn expect_close_peaks(walk: Walk) {
  whole = walk.peak_in_whole_people()
  in_fractions = walk.peak_in_fractions()
  expect in_fractions - 1.0 <= whole <= in_fractions + 1.0
}

test "in fractions, 250 people on a 3 km road reach 4.72 per m² at a 1 m gate" {
  walk = Walk { length_m: 3000, width_cm: 400, gate_cm: 100, size: 250 }
  expect walk.peak_in_fractions().to_fixed(2) == "4.72"
}

// The length and the size are only bounded to keep the test quick.
type RoadLengthM = Int where 5 <= it <= 3000
type GroupSize = Int where 1 <= it <= 2000
type RoadWidthCm = Int where 200 <= it <= 100_000
type GateWidthCm = Int where 50 <= it <= 1000
type SomePace = Int where 20 <= it <= 1000

test "whole people move a lone group's peak by at most 1 per m²" (
  length_m: RoadLengthM,
  width_cm: RoadWidthCm,
  gate_cm: GateWidthCm,
  size: GroupSize,
  pace: SomePace?,
) {
  set_time_limit(120s)
  expect_close_peaks(Walk { length_m, width_cm, gate_cm, size, pace })
}

test "they move it no further on a road of 10 km, with or without a queue at its gate" {
  set_time_limit(120s)
  (width_cm, gate_cm, size, pace) =
    each((200, 200, 300, none), (400, 100, 1000, none), (800, 300, 2000, some(200)))
  expect_close_peaks(Walk { length_m: 10_000, width_cm, gate_cm, size, pace })
}

// README.md gives this as the kind of stream that the bound doesn't cover.
test "they can move it further if a stream all but matches what its gate carries" {
  set_time_limit(120s)
  (gate_cm, whole, in_fractions) =
    each((67, "4.60", "4.52"), (68, "0.37", "3.30"), (69, "0.37", "0.31"))
  walk = Walk { length_m: 100, width_cm: 200, gate_cm, size: 60_000, pace: 50 }
  expect walk.peak_in_whole_people().to_fixed(2) == whole
  expect walk.peak_in_fractions().to_fixed(2) == in_fractions
}
