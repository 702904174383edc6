import ./review
import ./schedule
import ./edits { Edit, new_prayer, plan_of, set }
import ./samples { Leg, corridor, loop_at_fork, merge, one_group, ring_road, two_gates }
import ./sketches { Sketch, SketchPace }
import ./times { eight, free, free_at, paced_at }

// The highest density that any cell of a place has reached.
fn Crowd.peak_in(self, plan: Plan, name: Str) -> Int {
  place = plan.places.first_where(each_place => each_place.name == name) else panic("no such place")
  var peak = 0
  for cell in place.first_cell..place.end_cell {
    peak = max(peak, plan.cells[cell].density(@peaks[cell].people))
  }

  peak
}

fn seconds_after_eight(tick: Tick?) -> Int {
  ((tick else panic("it never happened")) - tick_of(eight)) * clock.tick_seconds
}

test "one person walks 100 metres at 1.34 metres a second, after a tick to set off" {
  crowd = rehearse(plan_of(merge, [set("groups.Amal.size", 1)]), free([eight, none]))
  expect 72 <= seconds_after_eight(crowd.parties[0].last_out) <= 78
}

test "a ramp at 25% takes twice as long" {
  plan = plan_of(merge, [
    set("groups.Amal.size", 1),
    set("walkways.East road.slope_percent", 25),
    set("walkways.Bridge.slope_percent", -25),
  ])
  expect 147 <= seconds_after_eight(rehearse(plan, free([eight, none])).parties[0].last_out) <= 153
}

test "nobody in a small group is left to walk an empty road at half speed" {
  (length_cm, size) = each((30_000, 17), (100_000, 26))
  plan = corridor([Leg { length_cm, width_cm: 300 }], [size])
  crowd = rehearse(plan, free([eight]))
  expect crowd.parties[0].spread(crowd.tick) * clock.tick_seconds <= 60
}

type RoadLengthCm = Int where 402 <= it <= 30_000
type RoadWidthCm = Int where 50 <= it <= 600
type SmallGroup = Int where 1 <= it <= 40

test "those who have left a road make no difference to the next group" (
  length_cm: RoadLengthCm,
  width_cm: RoadWidthCm,
  sizes: [SmallGroup; 2],
) {
  plan = corridor([Leg { length_cm, width_cm }], sizes)
  expect rehearse(plan, free([eight, eight + 15])).parties[1]
    == rehearse(plan, free([none, eight + 15])).parties[1]
}

type PartLengthCm = Int where 402 <= it <= 3000
type SlopePercent = Int where 0 <= it <= 25

test "a road in parts is as crowded, and as quick, as one walkway of as many steps" (
  lengths_cm: [PartLengthCm; 4],
  widths_cm: [RoadWidthCm; 2],
  slope_percent: SlopePercent,
  size: u8,
) {
  parts = lengths_cm.map(length_cm => Leg { length_cm, width_cm: widths_cm[0], slope_percent })
  step_cm = (402 * (100 - 2 * slope_percent)).ceil_div(100)
  whole = Leg { ..parts[0], length_cm: lengths_cm.sum(cm => cm / step_cm) * step_cm }
  gate = Leg { length_cm: 500, width_cm: widths_cm[1] }

  sizes: List<Int> = [Int(size) + 1]
  in_parts = corridor(parts + [gate], sizes)
  in_one = corridor([whole, gate], sizes)
  expect densities_and_party(in_parts) == densities_and_party(in_one)
}

// Each cell's peak density, and how the plan's only group fared.
fn densities_and_party(plan: Plan) -> (List<Int>, Party) {
  crowd = rehearse(plan, free([eight]))
  densities = List.filled_by(plan.cells.size, at => plan.cells[at].density(crowd.peaks[at].people))
  (densities, crowd.parties[0])
}

test "on a clear road, nobody gets out long after the person ahead" (
  length_cm: RoadLengthCm,
  width_cm: RoadWidthCm,
  size: SmallGroup,
) {
  plan = corridor([Leg { length_cm, width_cm }], [size])
  var crowd = Crowd.new(plan), gap_ticks = 0
  while not crowd.is_over(free([eight])) {
    before = crowd.parties[0].out
    crowd.step(plan, free([eight]))
    gap_ticks = if before > 0 and crowd.parties[0].out == before { gap_ticks + 1 } else { 0 }
    expect gap_ticks * clock.tick_seconds <= 10
  }
}

test "a group on its own streams out at the walkway's capacity, with no queue" {
  plan = plan_of(merge, [set("groups.Amal.size", 3675)])
  crowd = rehearse(plan, free([eight, none]))

  // Three metres carry 3,675 people in 1,000 seconds, and the last then walks for 75 to 145.
  expect 1075 <= seconds_after_eight(crowd.parties[0].last_out) <= 1145
  expect crowd.peak_in(plan, each("East road", "Bridge")) <= 185
  expect crowd.parties[1].stage == :expected and crowd.peak_in(plan, "West camp") == 0
}

test "a queue at a merge spreads back along both roads, and nobody is lost" {
  plan = plan_of(merge)
  crowd = rehearse(plan, free([eight, eight]))
  expect crowd.parties.map(party => party.out) == [600, 500]

  // Each road gets half its capacity, which on Weidmann's curve is a queue of about 4 per m².
  expect 390 <= crowd.peak_in(plan, each("East road", "West road")) <= 430
  expect crowd.peak_in(plan, "Bridge") <= 185

  // The queue reaches well back from the fork.
  fork_end = plan.places[2].end_cell - 1
  expect plan.cells[fork_end - 4].density(crowd.peaks[fork_end - 4].people) > 350
}

test "two queues share a merge by their widths" {
  plan = plan_of(merge, [
    set("groups.Amal.size", 2000),
    set("groups.Badr.size", 2000),
    set("walkways.West road.width_m", 6),
  ])
  var crowd = Crowd.new(plan)
  while crowd.parties[1].out < 1600 { crowd.step(plan, free([eight, eight])) }
  expect 720 <= crowd.parties[0].out <= 880
}

test "a group fills its waiting area from when it gathers until it's released" {
  plan = plan_of(merge, [set("groups.Amal.gathers", "07:30")])
  crowd = rehearse(plan, free([eight + 10, none]))
  expect crowd.peaks[0] == Peak { people: 600, tick: tick_of(eight - 30) }
  expect seconds_after_eight(crowd.parties[0].set_off) == 600
}

test "a route that loops back into its own queue ends in gridlock, not in an endless run" {
  plan = plan_of(merge, loop_at_fork(width_m: 1))
  crowd = rehearse(plan, free([eight, none]))
  expect crowd.parties[0].last_out is none
  expect crowd.parties[0].out + crowd.loads.sum() == 600

  // It ends once ten minutes have passed in which nobody moved.
  var watched = Crowd.new(plan), still_ticks = 0
  while watched.tick < crowd.tick {
    before = watched.loads
    watched.step(plan, free([eight, none]))
    still_ticks = if watched.loads == before { still_ticks + 1 } else { 0 }
  }

  expect still_ticks * clock.tick_seconds == 10 * 60
}

test "a prayer stops everyone where they stand, however long it lasts" {
  walking = rehearse(plan_of(merge), free([eight, none]))
  plan = plan_of(merge, [new_prayer("08:02", "08:32")])
  praying = rehearse(plan, free([eight, none]))
  extra = seconds_after_eight(praying.parties[0].last_out)
    - seconds_after_eight(walking.parties[0].last_out)
  expect (extra - 30 * 60).abs() <= clock.tick_seconds
  expect praying.peak_in(plan, each("East road", "Bridge")) <= 185
}

test "a prayer in one place makes the people behind it queue" {
  plan = plan_of(merge, [new_prayer("08:01", "08:10", at: ["Bridge"])])
  crowd = rehearse(plan, free([eight, none]))
  expect crowd.peak_in(plan, "East road") > 500 and crowd.parties[0].out == 600
  expect seconds_after_eight(crowd.parties[0].first_out) > 600
}

fn caught_until(plan: Plan) -> Minute? {
  rehearse(plan, free([eight, none])).parties[0].caught_until
}

test "a group is caught only by a hot prayer, in a place where it's on and there's no shade" {
  (dhuhr, is_shaded, is_caught) = each(
    (new_prayer("08:01", "08:05", is_hot: true), false, true),
    (new_prayer("08:01", "08:05", at: ["East road"], is_hot: true), false, true),
    (new_prayer("08:01", "08:05", is_hot: false), false, false),
    (new_prayer("08:01", "08:05", at: ["West road"], is_hot: true), false, false),
    (new_prayer("08:01", "08:05", at: ["East road"], is_hot: true), true, false),
  )
  plan = plan_of(merge, [dhuhr, set("walkways.East road.shaded", is_shaded)])
  expect caught_until(plan) == if is_caught { eight + 5 } else { none }
}

test "someone who gets out just as a hot prayer starts isn't caught" {
  // These take 20 and 21 ticks.
  (length_cm, expected) = each((7700, none), (8100, some(eight + 5)))
  hot = new_prayer("08:01", "08:05", is_hot: true)
  plan = corridor([Leg { length_cm, width_cm: 200 }], [1, 1], [hot])
  expect caught_until(plan) == expected
}

test "someone who walks into a hot prayer is caught, unless it's just ending" {
  // These take 19 and 20 ticks.
  (length_cm, expected) = each((7300, some(eight + 1)), (7700, none))
  legs = [Leg { length_cm, width_cm: 200 }, Leg { length_cm: 1000, width_cm: 200 }]
  hot = new_prayer("07:50", "08:01", at: ["W1"], is_hot: true)
  expect caught_until(corridor(legs, [1, 1], [hot])) == expected
}

test "a group that several prayers catch is caught until the last of the hot ones ends" {
  plan = plan_of(merge, [
    new_prayer("08:01", "08:20", is_hot: true, name: "Long"),
    new_prayer("08:02", "08:10", is_hot: true, name: "Short"),
    new_prayer("08:15", "08:30", name: "Cool"),
    new_prayer("09:00", "09:10", is_hot: true, name: "Missed"),
  ])
  expect caught_until(plan) == eight + 20
}

test "each of a day's five prayers stops people, in whatever order the plan lists them" {
  plan = plan_of(merge, [
    set("groups.Amal.size", 1),
    set("groups.Amal.earliest", "05:00"),
    set("groups.Amal.latest", "20:00"),
    new_prayer("15:40", "15:44", name: "Asr"),
    new_prayer("05:30", "05:31", name: "Fajr"),
    new_prayer("19:30", "19:46", name: "Isha"),
    new_prayer("12:20", "12:22", name: "Dhuhr"),
    new_prayer("18:00", "18:08", name: "Maghrib"),
  ])

  // The walk takes 75 seconds, so the prayer begins before it's over.
  met = plan.prayers[each(0..5)]
  out = rehearse(plan, free([met.start - 1, none])).parties[0].last_out else panic("it gets out")
  expect out / ticks_per_minute == met.end
  expect schedule.slot_at(plan, plan.groups[0], free_at(met.start))
      is :unplaced(:during_prayer(_, at))
    and plan.prayers[at] == met
}

// How many of each group set off in each tick, from 08:00 to the end of the rehearsal.
fn departures(plan: Plan, releases: [Release?], closed: Size? = none) -> List<List<Int>> {
  var crowd = Crowd.new(plan, closed), counts = List.filled(plan.groups.size, List<Int>())
  while crowd.tick < tick_of(eight) { crowd.step(plan, releases) }
  while not crowd.is_over(releases) {
    before = crowd.parties
    crowd.step(plan, releases)
    for at, party in crowd.parties { counts[at].push(party.departed - before[at].departed) }
  }

  counts
}

test "a group with a pace sets off a few at a time, from its release" {
  counts = departures(plan_of(one_group(12, "08:00", "09:00")), [paced_at(eight + 1, 50)])[0]
  expect counts[19..26] == [0, 3, 2, 3, 2, 2, 0]
}

test "a pace that the walkway can't carry changes nothing" {
  plan = plan_of(merge)
  expect rehearse(plan, [paced_at(eight, 100_000), paced_at(eight, 1000)]).parties
    == rehearse(plan, free([eight, eight])).parties
}

test "turns that go unused in a prayer or a jam aren't made up afterward" {
  // The road stands still, so its first cell fills, and has room for more once it moves again.
  stopped = new_prayer("08:01", "08:05", at: [each("Camp", "Road")])
  plan = plan_of(one_group(200, "08:00", "09:00"), [stopped])
  counts = departures(plan, [paced_at(eight, 40)])[0]
  expect counts[60..100].sum() == 0 and counts.max() == 2 and counts.sum() == 200
}

test "those whom a pace keeps back are waiting" {
  // One goes in each tick, so the first doesn't wait at all, and the last waits for 99.
  crowd = rehearse(plan_of(one_group(100, "08:00", "09:00")), [paced_at(eight, 20)])
  expect crowd.unshaded_wait() == 99 * 100 / 2
}

test "a pace doesn't slow a group once it has set off, even back in its own waiting area" {
  // A prayer collects the whole group in its camp after the ring road, and it leaves as a crowd.
  in_camp = new_prayer("08:05", "08:20", at: ["Camp"])
  plan = plan_of(one_group(100, "08:00", "09:00"), ring_road(length_m: 600) + [in_camp])
  crowd = rehearse(plan, [paced_at(eight, 20)])
  expect crowd.parties[0].spread(crowd.tick) < 2 * ticks_per_minute
}

test "groups that leave by one walkway go in the order of their release, and then of the plan" {
  plan = corridor([Leg { length_cm: 2000, width_cm: 400 }], [3, 2, 43])
  counts = departures(plan, [paced_at(eight + 1, 20), free_at(eight + 1), paced_at(eight, 40)])

  // Each follows the last of the group ahead in that same tick, and its unused turns are lost.
  expect counts[2][20..25] == [2, 1, 0, 0, 0]
  expect counts[0][20..25] == [0, 1, 1, 1, 0]
  expect counts[1][20..25] == [0, 0, 0, 2, 0]
}

test "a pace holds another group only in a retest that sends both along one walkway" {
  plan = plan_of(two_gates, [
    set("walkways.West road.from", "East camp"),
    set("groups.Amal.routes", ["East", "West"]),
    set("groups.Badr.routes", ["West", "East"]),
  ])
  releases: List<Release?> = [paced_at(eight, 200), free_at(eight)]
  expect seconds_after_eight(rehearse(plan, releases).parties[1].set_off) == 0
  expect seconds_after_eight(rehearse(plan, releases, each(0, 1)).parties[1].set_off) == 177
}

const shade_east_camp: Edit = set("waiting_areas.East camp.shaded", true)

test "the whole group waits from when it gathers until it has filed out" {
  plan = plan_of(merge)
  prompt = rehearse(plan, free([eight, none])).unshaded_wait()
  expect rehearse(plan, free([eight + 10, none])).unshaded_wait() - prompt
    == 600 * 10 * ticks_per_minute

  // It takes 163 seconds for all 600 to file out, so on average they wait about 80.
  expect 78 <= prompt * clock.tick_seconds / 600 <= 82
}

test "neither waiting in the shade nor walking in the sun counts" {
  expect rehearse(plan_of(merge, [shade_east_camp]), free([eight + 10, none])).unshaded_wait() == 0
}

test "queueing and praying in the sun are waiting" {
  queued = rehearse(plan_of(merge, [shade_east_camp]), free([eight, eight]))
  expect queued.parties[0].average_unshaded_wait() > ticks_per_minute

  plan = plan_of(merge, [shade_east_camp, set("groups.Amal.size", 5), new_prayer("08:01", "08:21")])
  expect rehearse(plan, free([eight, none])).unshaded_wait() == 5 * 20 * ticks_per_minute
}

test "a queue in a tunnel isn't waiting in the sun" {
  plan = plan_of(merge, [
    shade_east_camp,
    set("walkways.East road.shaded", true),
    set("walkways.Bridge.shaded", true),
  ])
  crowd = rehearse(plan, free([eight, eight]))
  expect crowd.peak_in(plan, "East road") > 400 and crowd.parties[0].unshaded_wait == 0
}

test "not advancing in a crowd of over 2 per m² is waiting, even with the way ahead clear" {
  // The bridge is one cell of 12 m², which fills up during a prayer and then drains by the exit.
  plan = plan_of(merge, [
    shade_east_camp,
    set("groups.Amal.size", 65),
    set("walkways.East road.shaded", true),
    set("walkways.Bridge.length_m", 5),
    new_prayer("08:00", "08:05", at: ["Bridge"]),
  ])
  var crowd = Crowd.new(plan)
  while crowd.tick < tick_of(eight + 5) { crowd.step(plan, free([eight, none])) }
  expect crowd.loads.last() == 65

  // Twelve leave in the first tick, with the fraction that was carried over, and then eleven in
  // each. The rest wait, until a tick starts with no more than 24 there.
  expect rehearse(plan, free([eight, none])).unshaded_wait() - crowd.unshaded_wait()
    == 53 + 42 + 31 + 20
}

// Watches every tick and counts heads itself, without using the crowd's loads or peaks.
test "the verdict agrees with a head count at every tick" (sketch: Sketch) {
  plan = sketch.plan()
  slots = plan.groups.map(group => schedule.slot_at(plan, group, free_at(group.earliest)))
  reviewed = review.review(plan, schedule.Schedule { slots }, [0, 1])
  releases = reviewed.schedule.releases()
  for run in reviewed.runs {
    var crowd = Crowd.new(plan, run.closed), was_crowded = false
    while not crowd.is_over(releases) {
      crowd.step(plan, releases)
      var heads = List.filled(plan.cells.size, 0), arrived = 0
      for parcel in crowd.parcels { heads[parcel.cell] += parcel.people }
      for at, group in plan.groups {
        release = releases[at]?.minute else continue
        if crowd.tick >= group.gathers * 20 { arrived += group.size }
        if group.gathers * 20 <= crowd.tick < release * 20 { heads[group.start_cell] += group.size }
      }

      expect heads.sum() + crowd.parties.sum(party => party.out) == arrived
      for at, cell in plan.cells {
        if heads[at] * 1_000_000 > plan.density_limit * cell.area_cm2 { was_crowded = true }
        if cell.stretch is not none { expect heads[at] * 1_000_000 <= 540 * cell.area_cm2 }
      }
    }

    expect crowd.parcels.is_empty()
    expect run.faults.any(fault => fault is :crowded(_, _)) == was_crowded
    expect not (was_crowded and reviewed.is_acceptable)
  }
}

fn expect_minutes_to_match(plan: Plan, releases: [Release?]) {
  var stepped = Crowd.new(plan), finished = Crowd.new(plan)
  while not stepped.is_over(releases) {
    for _ in 0..ticks_per_minute { stepped.step(plan, releases) }
    finished.step(plan, releases)
    finished.finish_minute(plan, releases)
    expect finished.tick == stepped.tick and finished.last_movement == stepped.last_movement
    expect finished.parties == stepped.parties and finished.parcels == stepped.parcels
    expect finished.peaks == stepped.peaks and finished.flow == stepped.flow
  }
}

test "a minute isn't skipped just because nobody moves in its first tick" {
  // The last few creep onto a ramp that's nearly full, at a time that depends on the road's length.
  road = Leg { length_cm: 402 * each(1..=20), width_cm: 50 }
  ramp = Leg { length_cm: 402, width_cm: 50, slope_percent: 24 }
  on_ramp = new_prayer("08:00", "08:05", at: ["W1"])
  expect_minutes_to_match(corridor([road, ramp], [7], [on_ramp]), free([eight]))
}

test "finishing a minute is the same as stepping through it" (
  sketch: Sketch,
  paces: [SketchPace?; 3],
) {
  plan = sketch.plan()
  releases =
    List<Release?>.filled_by(3, at => Release { minute: plan.groups[at].earliest, pace: paces[at] })
  expect_minutes_to_match(plan, releases)
}
