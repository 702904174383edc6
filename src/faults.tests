import ./clock { Minute }
import ./edits { new_prayer, plan_of, set }
import ./samples { Leg, corridor, loop_at_fork, merge, one_group, ring_road }
import ./times { eight, free }

fn rehearsed(plan: Plan, minutes: [Minute?]) -> List<Fault> {
  releases = free(minutes)
  faults_of(plan, releases, crowd.rehearse(plan, releases))
}

test "groups that meet at the merge crowd both roads, and groups that take turns don't" {
  plan = plan_of(merge)
  expect rehearsed(plan, [eight, eight]) is [:crowded(2, _), :crowded(3, _)]
  expect rehearsed(plan, [eight, eight + 4]) == []
}

test "a waiting area may be at the limit, but not one person over it" {
  expect rehearsed(plan_of(merge, [set("groups.Amal.size", 1500)]), [eight, none]) == []
  expect rehearsed(plan_of(merge, [set("groups.Amal.size", 1501)]), [eight, none])
    == [:crowded(0, PlacePeak { density: 301, tick: tick_of(eight) })]
}

test "a walkway's peak is dated from the first of its cells to reach it" {
  plan = plan_of(merge, [set("groups.Amal.size", 1)])
  expect place_peaks(plan, crowd.rehearse(plan, free([eight, none])))[2]
    == PlacePeak { density: 9, tick: tick_of(eight) + 1 }
}

test "a waiting area that's fuller than a jam is reported as it is, and still empties" {
  expect rehearsed(plan_of(merge, [set("groups.Amal.size", 5000)]), [eight, none])
    == [:crowded(0, PlacePeak { density: 1000, tick: tick_of(eight) })]
}

test "a jam in the narrowest walkway is over the highest limit, and still clears" {
  plan = plan_of(merge, [
    set("density_limit", 5),
    set("walkways.East road.length_m", 40.2),
    set("walkways.East road.width_m", 0.5),
    set("walkways.East road.slope_percent", each(0, 25)),
    set("groups.Amal.latest", "09:30"),
    new_prayer("08:02", "08:30", at: ["East road"]),
  ])
  expect rehearsed(plan, [eight, none]) is [:crowded(2, _)]
}

test "a short, wide landing doesn't hide the queue for a narrow ramp" {
  road = Leg { length_cm: 6000, width_cm: 500 }
  ramp = Leg { length_cm: 4000, width_cm: 300 }
  expect rehearsed(corridor([road, ramp], [500]), [eight]) is [:crowded(1, _)]

  // A wider landing really has more ground, so it takes a larger group to fill it.
  (width_cm, size) = each((500, 500), (2000, 1000))
  landing = Leg { length_cm: 402, width_cm }
  expect rehearsed(corridor([road, landing, ramp], [size]), [eight]) is [:crowded(_, _), ..]
}

type LengthCm = Int where 402 <= it <= 900
type WidthCm = Int where 50 <= it <= 3000
type SlopePercent = Int where 0 <= it <= 25
type PieceCount = Int where 1 <= it <= 3

// A road leads to a row of equal pieces, and a prayer collects the whole group on the last.
test "a crowd that's within the limit fits on ground that's really there" (
  road_cm: WidthCm,
  pieces: PieceCount,
  length_cm: LengthCm,
  width_cm: WidthCm,
  slope_percent: SlopePercent,
) {
  most = 3 * length_cm * width_cm / 10_000
  var legs: List<Leg> = [Leg { length_cm: 1000, width_cm: road_cm }]
  legs.grow_by(pieces, Leg { length_cm, width_cm, slope_percent })
  on_last = new_prayer("08:00", "08:30", at: ["W{pieces}"])
  plan = corridor(legs, [most + 1], [on_last])
  var praying = Crowd.new(plan)
  while praying.tick < tick_of(eight + 30) { praying.step(plan, free([eight])) }
  expect faults_of(plan, free([eight]), praying).any(fault => fault is :crowded(_, _))
}

test "a short walkway that's wide enough doesn't hold a stream up" (
  length_cm: LengthCm,
  width_cm: WidthCm,
  slope_percent: SlopePercent,
) {
  road = Leg { length_cm: 2000, width_cm }
  plan =
    corridor([road, Leg { length_cm, width_cm: 2 * width_cm, slope_percent }, road], [width_cm])
  ended = crowd.rehearse(plan, free([eight]))
  expect faults_of(plan, free([eight]), ended) == []

  // At the road's capacity the group needs 82 seconds, and the last then walk at 0.7 m/s or more.
  expect (ended.tick - tick_of(eight)) * tick_seconds <= 82 + 85
}

test "a jam shows even on a short walkway from a camp to a narrow lane" {
  lobby = Leg { length_cm: 402, width_cm: 300 }
  lane = Leg { length_cm: 3000, width_cm: 50 }
  expect rehearsed(corridor([lobby, lane], [300]), [eight]) is [:crowded(1, _)]
}

test "a group can't set off while another is still leaving by the same walkway" {
  plan = plan_of(merge, [set("groups.Badr.routes", ["East"])])
  expect rehearsed(plan, [eight, eight + 1]) == [:held_back(1)]
  expect rehearsed(plan, [eight, eight + 2]) == []
}

test "a group may set off in the last tick of its minute, but not in the next" {
  // Eleven people enter the road in each tick, and Badr follows the last of Amal.
  (ahead, ticks_late) = each((215, 19), (226, 20))
  plan = plan_of(merge, [set("groups.Amal.size", ahead), set("groups.Badr.routes", ["East"])])
  expect crowd.rehearse(plan, free([eight, eight])).parties[1].set_off
    == tick_of(eight) + ticks_late
  expect rehearsed(plan, [eight, eight]) == if ticks_late == 19 { [] } else { [:held_back(1)] }
}

test "a group's last person may set off in the last tick of its window, but not in the next" {
  (size, ticks_late) = each((148, 19), (149, 20))
  plan = plan_of(one_group(size, "07:00", "08:00"))
  expect crowd.rehearse(plan, free([eight])).parties[0].last_set_off == tick_of(eight) + ticks_late
  expect rehearsed(plan, [eight]) == if ticks_late == 19 { [] } else { [:still_leaving(0)] }
}

test "a group's last person may set off in the tick before a prayer, but not after it" {
  size = each(148, 149)
  dhuhr = each(new_prayer("08:01", "08:02"), new_prayer("08:01", "08:02", at: ["Camp"]))
  plan = plan_of(one_group(size, "08:00", "09:00"), [dhuhr])
  expect rehearsed(plan, [eight]) == if size == 148 { [] } else { [:cut_by_prayer(0)] }
  expect rehearsed(plan, [eight + 2]) == []
}

test "only a prayer in a group's own waiting area cuts it in two" {
  elsewhere = new_prayer("08:01", "08:02", at: ["West camp", "East road", "Bridge"])
  plan = plan_of(merge, [elsewhere])
  expect rehearsed(plan, [eight, none]) is [:crowded(2, _)]
}

test "a group that a prayer holds back whole isn't cut in two" {
  plan = plan_of(merge, [set("groups.Badr.routes", ["East"]), new_prayer("08:01", "08:05")])
  expect rehearsed(plan, [eight, eight]) == [:cut_by_prayer(0), :held_back(1)]
}

test "a group's faults come in order, and two prayers that cut it give one" {
  plan = plan_of(merge, [
    set("max_spread_minutes", 2),
    set("groups.Badr.routes", ["East"]),
    set("groups.Badr.latest", "08:03"),
    new_prayer("08:05", "08:06", name: "Second"),
    new_prayer("08:03", "08:04", name: "First"),
  ])
  expect rehearsed(plan, [eight, eight])
    == [:spread_out(0), :held_back(1), :still_leaving(1), :cut_by_prayer(1), :spread_out(1)]
}

test "passing through its waiting area again isn't setting off" {
  edits = ring_road(length_m: 100) + [new_prayer("08:03", "08:10")]
  expect rehearsed(plan_of(one_group(400, "08:00", "08:02"), edits), [eight]) == []
  expect rehearsed(plan_of(one_group(500, "08:00", "08:02"), edits), [eight])
    == [:still_leaving(0), :cut_by_prayer(0)]
}

test "those whom gridlock keeps in their waiting area miss their window, however long it is" {
  all_day = [set("groups.Amal.size", 1500), set("groups.Amal.latest", "20:00")]
  plan = plan_of(merge, loop_at_fork(width_m: 1) + all_day)
  expect rehearsed(plan, [eight, none]).last_items(2) is [:still_leaving(0), :gridlocked(0, _)]
}

test "people who never get out are a fault" {
  plan = plan_of(merge, loop_at_fork(width_m: 1))
  expect rehearsed(plan, [eight, none]).last() is some(:gridlocked(0, _))
}

test "a group that's stretched by a merge, or split by a prayer, isn't together" {
  limits = [set("density_limit", 5), set("max_spread_minutes", 4)]
  plan = plan_of(merge, limits)
  expect rehearsed(plan, [eight, eight + 4]) == []
  expect rehearsed(plan, [eight, eight]) == [:spread_out(0), :spread_out(1)]

  praying = plan_of(merge, limits + [new_prayer("08:03", "08:20")])
  expect rehearsed(praying, [eight, none]) == [:spread_out(0)]
}

test "a group may be as spread out as the plan allows, but not by a tick more" {
  var spreads = Set<Int>()
  for size in 110..=160 by 5 {
    plan = plan_of(merge, [set("groups.Amal.size", size), set("max_spread_minutes", 1)])
    party = crowd.rehearse(plan, free([eight, none])).parties[0]
    (some(first), some(last)) = (party.first_out, party.last_out) else panic("it gets out")
    spreads.add(last - first)
    expect rehearsed(plan, [eight, none]) == if last - first <= 20 { [] } else { [:spread_out(0)] }
  }

  expect spreads.has(20) and spreads.has(21)
}
