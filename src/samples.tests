// The plans that tests start from. They change them by the edits in edits.tests.

import ./edits {
  Edit, edited, new_group, new_prayer, new_route, new_walkway, no_groups, object, plan_of, set,
}
import ./plan { Plan }

// Two camps, whose roads merge onto a bridge that's no wider than either of them.
pub const merge: Str = embed "../test/plans/merge.json"

// Two camps, whose groups only meet if one of the two gates is closed.
pub const two_gates: Str = embed "../test/plans/two-gates.json"

// A group prays on a wide landing beside its camp. The landing is as short as a walkway can be.
pub const landing: Str = embed "../test/plans/landing.json"

// Three groups share an 8 m road to a 3 m gate.
pub const narrow_gate: Str = embed "../test/plans/narrow-gate.json"

// Two groups have two minutes each to leave, and a third has one before a prayer.
pub const short_windows: Str = embed "../test/plans/short-windows.json"

// A camp has a road and a lane, and a group from another camp passes through it.
pub const two_ways_out: Str = embed "../test/plans/two-ways-out.json"

// A group's road is too wide for the gate that it takes when its usual one is closed.
pub const paced_gates: Str = embed "../examples/paces.json"

// A group's first minute would leave it on an open road for the whole of a hot prayer.
pub const hot_road: Str = embed "../examples/shade.json"

// Each of four groups has its own reason not to be held.
pub const not_held: Str = embed "../test/plans/not-held.json"

// Two groups would be caught, and a third already has the minute that the prayer ends.
pub const held_in_turn: Str = embed "../test/plans/held-in-turn.json"

// A group would be caught, but another needs its place in the camp during the prayer.
pub const no_room_to_hold: Str = embed "../test/plans/no-room-to-hold.json"

// A group that waits out a hot prayer on its road would meet another on the ramp beyond.
pub const two_hot_prayers: Str = embed "../test/plans/two-hot-prayers.json"

// A group that needs a pace would be caught.
pub const held_at_a_pace: Str = embed "../test/plans/held-at-a-pace.json"

// An 80 m road to a narrow gate is drawn as four equal walkways.
pub const four_parts: Str = embed "../test/plans/four-parts.json"

// The same road is split where its shade begins, 8 m before the gate.
pub const shaded_end: Str = embed "../test/plans/shaded-end.json"

// A window runs past dawn, but Fajr is written with the first day's time, so the plan is refused.
pub const overnight: Str = embed "../test/plans/overnight.json"

// On its own, A piles up at its gate. With B beside it on the bridge, it gets there more slowly.
pub const shared_bridge: Str = embed "../test/plans/shared-bridge.json"

// A third group joins them, and the first two each have a gate.
pub const three_on_a_bridge: Str = embed "../test/plans/three-on-a-bridge.json"

// A group of 250 walks 3 km to a 1 m gate.
pub const long_road: Str = embed "../test/plans/long-road.json"

// The same road is drawn as three walkways.
pub const long_road_in_parts: Str = embed "../test/plans/long-road-in-parts.json"

// A group of 2,000 walks 2 km to two gates. The narrow one carries 220 a minute.
pub const long_road_two_gates: Str = embed "../test/plans/long-road-two-gates.json"

// Two groups' roads merge at one junction, and fork at another.
pub const merge_and_fork: Str = embed "../test/plans/merge-and-fork.json"

// Two roads meet at a junction, and two leave it. A group takes each of the four ways through.
pub const crossroads: Str = embed "../test/plans/crossroads.json"

// A group crosses a court and climbs a ramp, and stops for a prayer on the way.
pub const court_and_ramp: Str = embed "../test/plans/court-and-ramp.json"

// One person, and then a small group, walk a kilometre of road that's 1 m wide.
pub const thin_road: Str = embed "../test/plans/thin-road.json"

// A group goes twice round a narrow loop, and runs into its own tail.
pub const tight_loop: Str = embed "../test/plans/tight-loop.json"

// One group has a narrow lane to fall back on, and the other has only one route.
pub const three_exits: Str = embed "../test/plans/three-exits.json"

const road: Str = embed "../test/plans/road.json"

// One group in a roomy camp, whose road takes 148 people in the first minute.
pub fn one_group(size: Int, earliest: Str, latest: Str) -> Text {
  edited(road, [
    set("groups.A.size", size),
    set("groups.A.earliest", earliest),
    set("groups.A.latest", latest),
  ])
}

// Puts these groups on `one_group`'s road, with a smaller camp and a prayer from 12:20 to 12:40.
pub fn around_dhuhr(groups: List<Edit>) -> Text {
  edited(
    road,
    [set("waiting_areas.Camp.area_m2", 1000), new_prayer("12:20", "12:40"), no_groups] + groups,
  )
}

// Puts groups of these sizes, named A, B and so on, on the road to `narrow_gate`'s gate.
pub fn at_narrow_gate(sizes: [Int], latest: Str) -> Text {
  groups =
    List.filled_by(sizes.size, at => new_group("ABC"[at..at + 1], sizes[at], "R", "08:00", latest))
  edited(narrow_gate, [no_groups] + groups)
}

// Gives `one_group` or `hot_road` a second exit, Side, at the end of a lane from the camp. A takes
// its route, L, if Out is closed.
pub fn side_exit(length_m: Int, width_m: Int) -> List<Edit> {
  [
    set("exits", ["Out", "Side"]),
    new_walkway("Lane", "Camp", "Side", length_m, width_m),
    new_route("L", ["Lane"]),
    set("groups.A.routes", ["R", "L"]),
  ]
}

// Takes `one_group` round a ring road and back through its own camp.
pub fn ring_road(length_m: Int) -> List<Edit> {
  [
    new_walkway("Ring", "Camp", "Camp", length_m, width_m: 2),
    set("routes.R.walkways", ["Ring", "Road"]),
  ]
}

// Takes `merge`'s Amal twice round a loop of one cell, from the fork back to the fork.
pub fn loop_at_fork(width_m: Int) -> List<Edit> {
  [
    new_walkway("Loop", "Fork", "Fork", length_m: 8, width_m: width_m),
    set("routes.East.walkways", ["East road", "Loop", "Loop", "Bridge"]),
  ]
}

// One walkway of a `corridor`.
pub data Leg { length_cm: Int, width_cm: Int, slope_percent: Int = 0 }

// Walkways named W0, W1 and so on lead in a row from a roomy camp to an exit. There's a group of
// each size, which may go from 08:00 on, and the density limit is 3.
pub fn corridor(legs: [Leg], sizes: [Int], edits: [Edit] = []) -> Plan {
  junctions = List.filled_by(legs.size - 1, at => "'J{at}'")
  points: List<Text> = ["'Camp'"] + junctions + ["'Out'"]
  names = List.filled_by(legs.size, at => "'W{at}'")
  walkways = List.filled_by(
    legs.size,
    at => object(
      "'name': {names[at]}, 'from': {points[at]}, 'to': {points[at + 1]}, "
        + "'length_m': {metres(legs[at].length_cm)}, 'width_m': {metres(legs[at].width_cm)}, "
        + "'slope_percent': {legs[at].slope_percent}"
    ),
  )
  groups = List.filled_by(
    sizes.size,
    at => object(
      "'name': 'G{at}', 'size': {sizes[at]}, 'routes': ['R'], 'earliest': '8:00', 'latest': '99:00'"
    ),
  )
  camp = object("'name': 'Camp', 'area_m2': 10000")
  route = object("'name': 'R', 'walkways': [{names.join(", ")}]")
  source = object(
    "'density_limit': 3, 'waiting_areas': [{camp}], 'junctions': [{junctions.join(", ")}], "
      + "'exits': ['Out'], 'walkways': [{walkways.join(", ")}], 'routes': [{route}], "
      + "'groups': [{groups.join(", ")}]"
  )
  plan_of(source, edits)
}

pub fn metres(cm: Int) -> Text { "{cm / 100}.{(cm % 100).zero_pad(2)}" }
