// Ten square metres of level walkway.
const level = Stretch { length_cm: 500, width_cm: 200, speed_percent: 100 }

test "people slow down as the crowd gets denser, and stop when it's jammed" {
  expect speeds_mm[0] == 1340 and speeds_mm[100] == 1058 and speeds_mm[jam_density] == 0
  for density in 0..jam_density { expect speeds_mm[density + 1] <= speeds_mm[density] }
}

test "a metre of width carries Weidmann's 1.225 people a second" {
  expect level.sending_rate(0) == 0 and level.receiving_rate(0) == 7350
}

test "a dense cell still sends a full stream, but takes in less and less" {
  expect level.sending_rate(30_000) == 7350 and level.receiving_rate(30) == 5958
  expect level.sending_rate(54_000) == 7350 and level.receiving_rate(54) == 0
}

test "a fraction of a person counts toward a cell's speed, and toward a full stream" {
  // The first two both round down to 1 per m², and the third is just short of 1.75.
  expect [10_000, 10_099, 17_499, 17_500].map(load => level.sending_rate(load))
    == [6348, 6410, 7391, 7350]
}

type LengthCm = Int where 402 <= it <= 65_535

test "a cell's rate is never more than its load" (
  length_cm: LengthCm,
  speed_percent: SpeedPercent,
) {
  cell = walkway(length_cm, 200, speed_percent)[0]
  stretch = cell.stretch else panic("a walkway's cells are stretches")
  for people in 0..=cell.room(0) {
    expect stretch.sending_rate(people * one_person) <= people * one_person
  }
}

type WidthCm = Int where 50 <= it <= 1000

// Otherwise a crowd could come to a stop without ever being over a limit.
test "a cell within the highest limit still lets people in" (
  length_cm: LengthCm,
  width_cm: WidthCm,
  speed_percent: SpeedPercent,
) {
  cell = walkway(length_cm, width_cm, speed_percent)[0]
  stretch = cell.stretch else panic("a walkway's cells are stretches")
  for people in 0..=5 * cell.area_cm2 / 10_000 { expect stretch.receiving_rate(people) > 0 }
}

test "a walkway is cut into cells of 4.02 m, and a ramp into shorter ones" {
  expect walkway(10_000, 300, 100).size == 24
  expect walkway(10_000, 300, 100)[0].area_cm2 == 402 * 300
  expect walkway(10_000, 300, 80).size == 31
  expect walkway(10_000, 300, 80)[0].area_cm2 == 322 * 300
  expect walkway(402, 300, 100).map(cell => cell.area_cm2) == [402 * 300]
}

test "a walkway is a queue only above 2 per m², but a waiting area is always for waiting" {
  cell = walkway(402, 2500, 100)[0]  // This is 100.5 m².
  expect not cell.is_for_waiting(201) and cell.is_for_waiting(202)
  expect waiting_area(100_000).is_for_waiting(1)
}

test "density is rounded up, and an overfull area has no room" {
  area = waiting_area(1000 * 10_000)
  expect area.density(4000) == 400 and area.density(4001) == 401
  expect area.room(5000) == 400 and area.room(6000) == 0
}
