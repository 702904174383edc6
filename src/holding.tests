import ./release { Pace }
import ./edits { new_group, new_prayer, plan_of, remove, set }
import ./samples { held_in_turn, hot_road, merge, shared_bridge, side_exit, two_hot_prayers }
import ./sketches { Choice, PrayerSketch, Sketch, SketchPace }
import ./times { eight, free, free_at, noon, paced_at, review_at }

fn held_times(plan: Plan, closures: [Size] = []) -> List<Release?> {
  hold_caught(plan, find_schedule(plan, closures), closures).releases()
}

test "a group keeps its time unless all of it can set off in its window after the prayer" {
  (size, latest, minute) =
    each((250, "12:39", 15), (250, "12:40", 40), (600, "12:40", 15), (600, "12:41", 40))
  plan = plan_of(hot_road, [set("groups.A.size", size), set("groups.A.latest", latest)])
  expect held_times(plan) == free([noon + minute])
}

test "a group can be held until the last minute that a plan may name" {
  plan = plan_of(hot_road, [set("prayers.Dhuhr.end", "99:59"), set("groups.A.latest", "99:59")])
  expect held_times(plan) == free([99 * 60 + 59])
}

test "a group isn't held until its camp is at prayer, or until it would be cut in two" {
  in_camp = new_prayer(each("12:35", "12:40", "12:41"), "12:45", at: ["Camp"], name: "Other")
  expect held_times(plan_of(hot_road, [in_camp, set("groups.A.size", 600)])) == free([noon + 45])
}

test "a held group may meet a prayer that isn't hot, unless that spreads it out too far" {
  cool = new_prayer("12:50", "12:55", name: "Other")
  expect held_times(plan_of(hot_road, [cool])) == free([noon + 40])

  strict = plan_of(hot_road, [cool, set("max_spread_minutes", 3)])
  expect review_at(strict, [noon + 40]).runs[0].faults == [:spread_out(0)]
  expect held_times(strict) == free([noon + 41])
}

test "a group that two prayers catch waits for the last, though it could slip past in between" {
  // From 12:30 it would reach the ramp after the prayer there.
  plan = plan_of(two_hot_prayers, [
    set("prayers.Dhuhr.end", "12:30"),
    set("prayers.Late Dhuhr.start", "12:31"),
    set("prayers.Late Dhuhr.end", "12:34"),
  ])
  expect held_times(plan) == free([noon + 34])
}

test "a group isn't held if that would leave another still leaving when its window closes" {
  // B can start behind A at 12:40, but needs the whole minute.
  plan = plan_of(hot_road, [new_group("B", 400, "R", "12:40", "12:40")])
  expect review_at(plan, [noon + 40, noon + 40]).runs[0].faults == [:still_leaving(1)]
  expect held_times(plan) == free([noon + 41, noon + 40])
}

test "nobody is held in a schedule that isn't acceptable" {
  plan = plan_of(hot_road, [new_group("B", 5000, "R", "14:00", "14:00")])
  expect held_times(plan) == free([noon + 15, none])
}

test "a hold has to pass each retest that was asked for" {
  // With Out closed, a lane takes A so slowly that B couldn't follow it at 12:41.
  follower = [new_group("B", 10, "R", "12:41", "12:41"), set("groups.B.routes", ["R", "L"])]
  plan = plan_of(hot_road, side_exit(length_m: 50, width_m: 1) + follower)
  expect held_times(plan, [1]) == free([noon + 40, noon + 41])
  expect held_times(plan, [0, 1]) == free([noon + 42, noon + 41])
}

test "a held group may be caught in a retest" {
  on_lane = new_prayer("12:45", "12:50", at: ["Lane"], is_hot: true, name: "Other")
  plan = plan_of(hot_road, side_exit(length_m: 800, width_m: 6) + [on_lane])
  expect held_times(plan, [0, 1]) == free([noon + 40])
}

test "a group can be held until a minute that an earlier hold has cleared for it" {
  // From its first time, Amal would reach the merge just after the prayer, along with Badr.
  plan = plan_of(merge, [
    set("waiting_areas.East camp.shaded", true),
    set("waiting_areas.West camp.shaded", true),
    set("walkways.East road.length_m", 520),
    set("groups.Badr.earliest", "08:02"),
    new_prayer("08:05", "08:20", is_hot: true),
  ])
  expect find_schedule(plan, []).releases() == free([eight, eight + 2])
  expect review_at(plan, [eight, eight + 20]).runs[0].faults is [:crowded(_, _), ..]
  expect held_times(plan) == free([eight + 20, eight + 20])
}

test "of groups that were released in the same minute, the first in the plan is held first" {
  // C can follow one of them in its minute, but not both.
  smaller = ["A", "B", "C"].map(name => set("groups.{name}.size", 130))
  plan = plan_of(held_in_turn, smaller + [set("groups.A.earliest", "12:16")])
  expect find_schedule(plan, []).releases() == free([noon + 16, noon + 16, noon + 40])
  expect held_times(plan) == free([noon + 40, noon + 41, noon + 40])
}

test "a held group follows one that has a pace in the first minute that it can" {
  // The prayer only stops the ramp. At 20 a minute, the last of 400 sets off at the end of 12:49.
  (size, minute) = each((400, 49), (401, 50))
  plan = plan_of(two_hot_prayers, [
    remove("prayers"),
    new_prayer("12:20", "12:33", at: ["Ramp"], is_hot: true),
    new_group("B", size, "R", "12:30", "13:00"),
  ])
  found = Schedule { slots: [:released(free_at(noon + 16)), :released(paced_at(noon + 30, 20))] }
  held = hold_caught(plan, found, [])
  expect held.slots[0] == :released(free_at(noon + minute)) and held == plain_holds(plan, found, [])
}

test "a held group that fails on empty ground gets the first minute that a later group helps" {
  // A can only pass its gate with another group beside it on the bridge.
  plan = plan_of(shared_bridge, [
    set("waiting_areas.East.shaded", true),
    set("groups.A.latest", "09:30"),
    new_group("C", 500, "RB", "09:00", "09:30"),
    new_prayer("08:04", "08:15", is_hot: true),
  ])
  found = find_schedule(plan, [])
  expect found.releases() == free([eight, eight, eight + 60])
  held = hold_caught(plan, found, [])
  expect held.slots[0] == :released(free_at(eight + 59)) and held == plain_holds(plan, found, [])
}

test "a group isn't held if it was only caught behind one that has now been held" {
  plan = plan_of(hot_road, [
    set("walkways.Road.length_m", 280),
    set("groups.A.size", 800),
    new_group("B", 10, "R", "12:16", "13:00"),
  ])
  found = review.review(plan, find_schedule(plan, []), [])
  expect found.runs[0].crowd.parties.all(party => party.caught_until == noon + 40)
  expect held_times(plan) == free([noon + 40, noon + 16])
}

// The rule for holding that NOTES.md gives, without the shortcuts: each try is a whole review, from
// the very start.
fn plain_holds(plan: Plan, found: Schedule, closures: [Size]) -> Schedule {
  if not review.review(plan, found, closures).is_acceptable { return found }
  var turns = List<(Minute, Size, Pace?)>()
  for at, slot in found.slots {
    if slot is :released(release) { turns.push((release.minute, at, release.pace)) }
  }

  var times = copy found
  for (_, at, pace) in turns.sorted_by(turn => (turn.0, turn.1)) {
    group = plan.groups[at]
    end = review.review(plan, times, []).runs[0].crowd.parties[at].caught_until else continue
    if not plan.cells[group.start_cell].is_shaded { continue }
    for minute in end..=group.latest {
      var tried = copy times
      tried.slots[at] = schedule.slot_at(plan, group, Release { minute, pace })
      reviewed = review.review(plan, tried, closures)
      if reviewed.is_acceptable and reviewed.runs[0].crowd.parties[at].caught_until is none {
        times = tried
        break
      }
    }
  }

  times
}

// Few sketches have a group to hold. So this has the groups leave soon, with longer windows, and
// pass through a roomy court that has no shade and a hot prayer. The east camp is always shaded.
fn hot_plan(sketch: Sketch, start: Choice, paces: List<Pace>) -> Plan {
  var sunny = Sketch { ..sketch, court: 4, shaded_areas: [true, sketch.shaded_areas[1], false] }
  sunny.prayers[0] = PrayerSketch { start: start / 2, only_in: 0, is_hot: true }
  for edit group in sunny.groups { group.opens /= 3 }

  var plan = Plan { ..sunny.plan(), paces }
  for edit group in plan.groups { group.latest += 6 }
  plan
}

test "each caught group gets the first minute that a whole review passes" (
  sketch: Sketch,
  start: Choice,
  pace: SketchPace,
) {
  set_time_limit(120s)
  plan = hot_plan(sketch, start, [pace])
  found = find_schedule(plan, [0, 1])
  held = hold_caught(plan, found, [0, 1])
  expect held == plain_holds(plan, found, [0, 1])
}

test "listing paces doesn't change who is held, if everyone was placed without them" (
  sketch: Sketch,
  start: Choice,
  pace: SketchPace,
) {
  set_time_limit(120s)
  without = held_times(hot_plan(sketch, start, []), [0, 1])
  if not without.has(none) {
    expect held_times(hot_plan(sketch, start, [pace]), [0, 1]) == without
  }
}
