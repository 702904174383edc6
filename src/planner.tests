import ./plan { Prayer }
import ./review
import ./release { Pace }
import ./schedule { Obstacle }
import ./edits { new_prayer, plan_of, remove, set }
import ./samples {
  at_narrow_gate, merge, narrow_gate, paced_gates, shared_bridge, three_on_a_bridge, two_gates,
  two_ways_out,
}
import ./sketches { Choice, Sketch, SketchPace }
import ./times { eight, free, free_at, paced_at, review_at }

fn planned(plan: Plan) -> Schedule { find_schedule(plan, plan.usual_closures()) }

test "a group is delayed just long enough to miss the other at the merge" {
  plan = plan_of(merge)
  expect planned(plan).releases() == free([eight, eight + 3])
  expect review.review(plan, planned(plan), []).is_acceptable
  expect not review_at(plan, [eight, eight + 2]).is_acceptable
}

test "a group is delayed for a closed exit too" {
  plan = plan_of(two_gates)
  expect find_schedule(plan, []).releases() == free([eight, eight])
  expect planned(plan).releases() == free([eight, eight + 4])

  // Amal's detour brings it to the merge later than in the plan with one gate.
  expect review_at(plan, [eight, eight + 3], [0, 1]).runs.map(run => run.faults.is_empty())
    == [true, false, true]
}

test "a group with no safe time is unplaced, with what stopped it first" {
  plan = plan_of(merge, [set("groups.Amal.latest", "08:02"), set("groups.Badr.latest", "08:03")])
  expect planned(plan).slots is [
    :released(Release { minute: 480, pace: none }),
    :unplaced(
      :no_safe_time(
        Obstacle {
          release: Release { minute: 480, pace: none },
          closed: none,
          fault: :crowded(2, _),
        },
        none,
      )
    ),
  ]
}

test "a group is delayed so that one that's already placed can all set off in time" {
  // The queue at the merge is within this limit, but it reaches back to Amal's camp.
  edits = [set("density_limit", 5), set("groups.Amal.size", 1500)]
  expect planned(plan_of(merge, edits)).releases() == free([eight, eight])

  tight = plan_of(merge, edits + [set("groups.Amal.latest", "08:06")])
  expect planned(tight).releases() == free([eight, eight + 2])
  expect review_at(tight, [eight, eight + 1]).runs[0].faults == [:still_leaving(0)]
}

test "a group isn't placed if it would overfill the waiting area where it gathers" {
  plan = plan_of(merge, [set("groups.Amal.size", 1100), set("groups.Badr.routes", ["East"])])
  expect planned(plan).slots is [
    :released(Release { minute: 480, pace: none }),
    :unplaced(:no_safe_time(Obstacle { fault: :crowded(0, _), .. }, none)),
  ]
}

test "a group that gathers early takes up room long before its window opens" {
  (gathers, fits) = each(("08:00", false), ("08:01", true))
  plan = plan_of(merge, [
    set("groups.Amal.size", 1100),
    set("groups.Badr.routes", ["East"]),
    set("groups.Badr.earliest", "08:20"),
    set("groups.Badr.gathers", gathers),
  ])
  expect planned(plan).releases()
    == if fits { free([eight, eight + 20]) } else { free([eight, none]) }
}

test "groups go in the order that their windows open, and not the order that they gather" {
  plan = plan_of(merge, [set("groups.Badr.earliest", "08:01"), set("groups.Badr.gathers", "07:00")])
  expect planned(plan).releases() == free([eight, eight + 3])
}

test "a plan may start at midnight" {
  plan = plan_of(merge, [set("groups.Amal.earliest", "00:00"), set("groups.Badr.earliest", "0:00")])
  expect planned(plan).releases() == free([0, 3])
  expect review.review(plan, planned(plan), []).is_acceptable
}

test "a tight window goes first when that's the only way to place everyone" {
  plan = plan_of(merge, [set("groups.Badr.earliest", "08:01"), set("groups.Badr.latest", "08:03")])
  expect planned(plan).releases() == free([eight + 4, eight + 1])
}

test "if only one group fits, the order that places more people wins, and the first in a tie" {
  // Amal's window opens first and Badr's closes first. They'd meet at the merge at any time.
  size = each(599, 600, 601)
  plan = plan_of(merge, [
    set("groups.Badr.size", size),
    set("groups.Amal.latest", "08:04"),
    set("groups.Badr.earliest", "08:01"),
    set("groups.Badr.latest", "08:03"),
  ])
  expect planned(plan).releases()
    == if size > 600 { free([none, eight + 1]) } else { free([eight, none]) }
}

test "a group waits for a prayer to end, if its window lasts that long" {
  expect planned(plan_of(merge, [new_prayer("07:50", "08:10")])).releases()
    == free([eight + 10, eight + 13])
  expect planned(plan_of(merge, [new_prayer("07:50", "08:31")])).slots
    == [:unplaced(:window_in_prayer), :unplaced(:window_in_prayer)]
}

test "a group with no fallback route is placed, and the retest then fails" {
  plan = plan_of(two_gates, [set("groups.Amal.routes", ["East"])])
  expect planned(plan).unplaced_count() == 0
  expect review.review(plan, planned(plan), [0, 1]).runs.map(run => run.faults)
    == [[], [:stranded(0)], []]
}

test "a group gets the fastest pace that works" {
  plan = plan_of(at_narrow_gate([500], "09:00"), [set("paces", [100, 500, 200])])
  expect planned(plan).releases() == [paced_at(eight, 200)]
}

test "in the search with paces, an earlier minute at a pace wins over a later one that's free" {
  // Paces aren't needed here, so only a direct search with them shows it.
  plan = plan_of(merge, [set("paces", [20])])
  expect planned(plan).releases() == free([eight, eight + 3])
  expect search(plan, []).releases() == [free_at(eight), paced_at(eight, 20)]
}

test "the answer with paces is kept unless it places fewer people" {
  // A needs a pace, and then takes the whole window, which the other two could have shared.
  (size, latest) = each((280, "08:13"), (300, "08:14"), (320, "08:15"))
  plan = plan_of(at_narrow_gate([size, 150, 150], latest), [set("paces", [20])])
  found = planned(plan)
  if size < 300 {
    expect found.releases() == free([none, eight, eight + 1])
    expect found.slots[0] is :unplaced(:no_safe_time(_, some(_)))
  } else {
    expect found.releases() == [paced_at(eight, 20), none, none]
    expect found.slots[each(1, 2)] is :unplaced(:no_safe_time(_, some(_)))
  }
}

test "the search with paces also tries the order that the windows close" {
  plan = plan_of(narrow_gate, [
    set("paces", [100]),
    set("groups.C.earliest", "08:01"),
    set("groups.C.latest", "08:01"),
  ])
  expect planned(plan).releases() == [paced_at(eight + 2, 100), free_at(eight), free_at(eight + 1)]
}

test "paces aren't used if a round without them places everyone" {
  plan = plan_of(shared_bridge, [set("paces", [100])])
  expect search(plan, []).releases()[0] == paced_at(eight, 100)
  expect planned(plan).releases() == free([eight, eight])
}

test "the rounds go on until one places nobody" {
  // B needs C beside it on the bridge, and A's gate is so narrow that it needs both.
  plan = plan_of(three_on_a_bridge)
  one_round = place_in_order(plan, [], search(plan, []), [0, 1])
  expect one_round.releases() == free([none, eight, eight])
  expect planned(plan).releases() == free([eight, eight, eight])
}

test "the answer without paces, if it's kept, gets a round with them" {
  // With paces, the search gives A the whole window, which the next four could have shared.
  var plan = plan_of(at_narrow_gate([280, 150], "08:13"), [set("paces", [20])])
  plan.groups.grow_by(3, copy plan.groups[1])
  plan.groups.push(Group { ..plan.groups[0], earliest: eight + 60, latest: eight + 90 })
  expect search(plan, []).unplaced_count() == 4
  expect planned(plan).releases()
    == free([none, eight, eight + 1, eight + 2, eight + 3]) + [paced_at(eight + 60, 20)]
}

test "a group that fails on empty ground gets the first minute that a later group helps" {
  gathers = each("08:00", "11:00", "12:00")
  plan = plan_of(shared_bridge, [
    set("groups.A.latest", "20:00"),
    set("groups.B.earliest", "12:00"),
    set("groups.B.latest", "12:30"),
    set("groups.B.gathers", gathers),
  ])
  expect planned(plan).releases() == free([12 * 60 - 1, 12 * 60])
}

test "a group that fails on empty ground gets the first minute that a prayer helps" {
  // The prayer stops the back of A's stream for long enough that the queue at its gate clears.
  plan = plan_of(shared_bridge, [
    set("groups.A.size", 420),
    set("groups.A.latest", "20:00"),
    set("groups.B.latest", "20:00"),
    new_prayer("12:00", "12:10", at: ["E"]),
  ])
  expect place_in_order(plan, [], no_times(plan), [0]).releases() == free([12 * 60 - 3, none])
}

test "a finding is from the first trial that fails, whichever the search ran first" {
  // Only closing North stops A. B would overfill the camp in every trial.
  plan = plan_of(paced_gates, [remove("paces"), set("groups.B.size", 7000)])
  expect planned(plan).slots is [
    :unplaced(:no_safe_time(Obstacle { closed: some(0), .. }, none)),
    :unplaced(:no_safe_time(Obstacle { closed: none, .. }, none)),
  ]
}

test "a group follows one that has a pace in the first minute that it can" {
  // At 100 a minute, the last of 1,000 sets off in the last tick of 08:09.
  (size, minute) = each((1000, 9), (1001, 10))
  plan = plan_of(at_narrow_gate([size, 10], "09:00"), [set("paces", [100])])
  expect planned(plan).releases() == [paced_at(eight, 100), free_at(eight + minute)]
}

test "a pace on another walkway doesn't rule out a group's minutes" {
  // A takes half an hour to leave by the road. C only has to wait for a prayer on the lane.
  on_lane = new_prayer("08:00", "08:10", at: ["Lane"])
  plan = plan_of(two_ways_out, [set("groups.A.size", 600), on_lane])
  var times = no_times(plan)
  times.slots[0] = :released(paced_at(eight, 20))
  expect place_in_order(plan, [], times, [2]).releases()[2] == free_at(eight + 10)
}

test "both findings for an unplaced group are at its first minute after a prayer" {
  plan = plan_of(at_narrow_gate([1000], "08:05"), [
    set("paces", [200, 500, 600, 700, 800, 900]),
    new_prayer("07:50", "08:02"),
  ])
  expect planned(plan).slots is [:unplaced(:no_safe_time(first, some(slowest)))]
    and first.release == free_at(eight + 2)
    and slowest
      == Obstacle { release: paced_at(eight + 2, 200), closed: none, fault: :still_leaving(0) }
}

// The planner's rule for one group, without its shortcuts: each try is a whole review, from the
// very start, with the others at these times.
fn plain_release(plan: Plan, closures: [Size], others: Schedule, at: Size) -> Release? {
  for minute in plan.groups[at].earliest..=plan.groups[at].latest {
    for release in [free_at(minute)] + plan.paces.map(pace => paced_at(minute, pace)) {
      var tried = copy others
      tried.slots[at] = schedule.slot_at(plan, plan.groups[at], release)
      if tried.slots[at] is :unplaced(_) { continue }
      if review.review(plan, tried, closures).runs.all(run => run.faults.is_empty()) {
        return release
      }
    }
  }

  none
}

// Goes through these groups once, and gives a release to each that has none, if it can.
fn plain_round(plan: Plan, closures: [Size], take times: Schedule, order: [Size]) -> Schedule {
  for at in order {
    if times.slots[at] is :unplaced(_)
        and plain_release(plan, closures, times, at) is some(release) {
      times.slots[at] = :released(release)
    }
  }

  times
}

fn plain_releases(plan: Plan, closures: [Size], order: [Size]) -> List<Release?> {
  plain_round(plan, closures, no_times(plan), order).releases()
}

fn plain_rounds(plan: Plan, times: Schedule) -> Schedule {
  next = plain_round(plan, [], times, List<Size>.filled_by(plan.groups.size, at => at))
  if next == times { next } else { plain_rounds(plan, next) }
}

fn plain_search(plan: Plan) -> Schedule {
  first =
    plain_round(plan, [], no_times(plan), order_by(plan, group => (group.earliest, group.latest)))
  second =
    plain_round(plan, [], no_times(plan), order_by(plan, group => (group.latest, group.earliest)))
  if people_placed(plan, second) > people_placed(plan, first) { second } else { first }
}

// The whole of `find_schedule`'s rule, for a plan with one exit.
fn plain_schedule(plan: Plan) -> Schedule {
  no_paces = Plan { ..plan, paces: [] }
  var kept = plain_rounds(no_paces, plain_search(no_paces))
  if kept.unplaced_count() > 0 and not plan.paces.is_empty() {
    paced = plain_search(plan)
    if people_placed(plan, paced) >= people_placed(plan, kept) { kept = paced }
  }

  plain_rounds(plan, kept)
}

test "each group gets the first minute that a whole review passes" (sketch: Sketch) {
  set_time_limit(120s)
  plan = sketch.plan()
  expect place_in_order(plan, [0, 1], no_times(plan), [0, 1, 2]).releases()
    == plain_releases(plan, [0, 1], [0, 1, 2])
}

test "a found schedule is acceptable unless it lists a group as unplaced" (sketch: Sketch) {
  set_time_limit(120s)
  plan = sketch.plan()
  reviewed = review.review(plan, planned(plan), [0, 1])
  expect reviewed.runs.all(run => run.faults.is_empty())
  expect reviewed.is_acceptable == (reviewed.schedule.unplaced_count() == 0)
}

fn listed(paces: [SketchPace]) -> List<Pace> {
  Set.of(paces).keys().sorted().reversed().map(pace => Pace(pace))
}

fn paced_plan(sketch: Sketch, paces: [SketchPace]) -> Plan {
  Plan { ..sketch.plan(), paces: listed(paces) }
}

test "each group gets the first minute and pace that a whole review passes" (
  sketch: Sketch,
  paces: [SketchPace; 2],
) {
  set_time_limit(120s)
  plan = paced_plan(sketch, paces)
  expect place_in_order(plan, [0, 1], no_times(plan), [0, 1, 2]).releases()
    == plain_releases(plan, [0, 1], [0, 1, 2])
}

test "listing paces gives a schedule that's as safe, and places no fewer" (
  sketch: Sketch,
  paces: [SketchPace; 2],
) {
  set_time_limit(120s)
  plan = paced_plan(sketch, paces)
  without = review.review(plan, planned(sketch.plan()), [0, 1])
  reviewed = review.review(plan, planned(plan), [0, 1])
  expect reviewed.runs.all(run => run.faults.is_empty())
  expect people_out(reviewed) >= people_out(without)
  if without.is_acceptable { expect reviewed.schedule == without.schedule }
}

fn people_out(reviewed: review.Review) -> Int {
  reviewed.runs[0].crowd.parties.sum(party => party.out)
}

// A group on the `shared_bridge` sample's ground, where one group often makes room for another.
data Crossing { size: Choice, takes_gate: Bool, opens: Choice, window: Choice }

fn bridge_plan(crossings: [Crossing], paces: [SketchPace]) -> Plan {
  sample = plan_of(shared_bridge)
  var plan = Plan { ..sample, groups: [], paces: listed(paces) }
  for at, crossing in crossings {
    earliest = eight + crossing.opens / 2
    plan.groups.push(Group {
      ..sample.groups[if crossing.takes_gate { 0 } else { 1 }],
      name: "G{at}",
      size: 300 + 100 * crossing.size,
      gathers: earliest,
      earliest,
      latest: earliest + 1 + crossing.window,
    })
  }

  plan
}

test "if no time works for a group, a review fails it at every minute and pace" (
  crossings: [Crossing; 4],
  pace: SketchPace?,
) {
  set_time_limit(120s)
  plan = bridge_plan(crossings, if pace is some(kept) { [kept] } else { [] })
  found = planned(plan)
  for at, slot in found.slots {
    if slot is :released(_) { continue }
    expect plain_release(plan, [], found, at) is none
    expect slot is :unplaced(:no_safe_time(_, slowest)) and slowest?.release.pace == pace

    var afresh = Trials.new(plan, [], found)
    expect slot == afresh.first_safe_slot(plan, at)
  }
}

test "the searches and their rounds give the times that whole reviews do" (
  crossings: [Crossing; 4],
  pace: SketchPace,
) {
  set_time_limit(120s)
  plan = bridge_plan(crossings, [pace])
  expect planned(plan).releases() == plain_schedule(plan).releases()
}

// A prayer of a minute or two, everywhere or in one place. On a road, it can thin a group's stream.
data Pause { start: HalfHour, is_long: Bool, only_in: Choice? }

type HalfHour = Int where 0 <= it < 30

// The bridge's groups have long windows that open far apart, so the ground is often empty.
fn quiet_plan(crossings: [Crossing], opens: [HalfHour], pause: Pause, paces: [SketchPace]) -> Plan {
  var plan = bridge_plan(crossings, paces)
  for at, edit group in plan.groups {
    earliest = eight + opens[at]
    group = Group {
      ..group,
      gathers: earliest - 3 * crossings[at].opens,
      earliest,
      latest: earliest + 2 + 6 * crossings[at].window,
    }
  }

  start = eight + pause.start
  everywhere = List<Size>.filled_by(plan.places.size, at => at)
  plan.prayers.push(Prayer {
    name: "Duha",
    start,
    end: start + if pause.is_long { 2 } else { 1 },
    places: if pause.only_in is some(place) { [1 + place] } else { everywhere },
    is_hot: false,
  })

  plan
}

test "on a quiet day, each group still gets the first minute and pace that a whole review passes" (
  crossings: [Crossing; 3],
  opens: [HalfHour; 3],
  pause: Pause,
  pace: SketchPace?,
) {
  set_time_limit(120s)
  plan = quiet_plan(crossings, opens, pause, if pace is some(kept) { [kept] } else { [] })
  expect place_in_order(plan, [], no_times(plan), [0, 1, 2]).releases()
    == plain_releases(plan, [], [0, 1, 2])
}
