import ./edits {
  Edit, edited, new_entry, new_group, new_prayer, new_walkway, no_groups, plan_of, remove, set,
  set_json,
}
import ./samples { merge }

// Says why the merge sample is refused after these edits.
fn refusal(edits: [Edit]) -> Text {
  _ = read(edited(merge, edits)) catch e { return e.message }
  "it was accepted"
}

test "routes that merge share the cells after the merge" {
  plan = plan_of(merge)
  expect plan.density_limit == 300 and plan.cells.size == 2 + 14 + 14 + 9
  expect plan.routes[0].cells[..2] == [0, 2] and plan.routes[1].cells[..2] == [1, 16]
  expect plan.routes[0].cells[15..] == plan.routes[1].cells[15..]
  expect plan.groups[1] == Group {
    name: "Badr",
    size: 500,
    start_cell: 1,
    gathers: 480,
    earliest: 480,
    latest: 510,
    routes: [1],
  }
}

test "a measure may be written with zeros after its point, and an hour with one digit" {
  expect plan_of(merge, [set_json("walkways.Bridge.width_m", each("3.0", "3.00"))])
    == plan_of(merge)
  expect plan_of(merge, [set("groups.Amal.earliest", "8:00"), set("groups.Amal.latest", "8:30")])
    == plan_of(merge)
}

test "a route passes through a waiting area that's on its way" {
  plan = plan_of(merge, [
    remove("junctions"),
    new_entry("waiting_areas", "'name': 'Fork', 'area_m2': 9"),
  ])
  expect plan.routes[0].cells[15] == 2 and plan.cells[2].area_cm2 == 90_000
}

test "a walkway shorter than 4.02 m is refused, whatever its slope, even if no route uses it" {
  spur = new_walkway("Spur", "Fork", "Gate", length_m: 40, width_m: 1)
  name = each("Bridge", "Spur")
  expect refusal([
    spur,
    set_json("walkways.{name}.length_m", each("4.01", "0.01", "0", "-1")),
    set("walkways.{name}.slope_percent", each(0, 25)),
  ]) == "walkway \"{name}\": it has to be at least 4.02 m long"
}

test "the shortest walkway keeps its own area, whether a junction or a camp feeds it" {
  bridge =
    plan_of(merge, [set("walkways.Bridge.length_m", 4.02), set("walkways.Bridge.width_m", 20)])
  expect bridge.cells.last()?.area_cm2 == 402 * 2000

  road = plan_of(merge, [
    set("walkways.East road.length_m", 4.02),
    set("walkways.East road.width_m", 20),
  ])
  expect road.cells[2].area_cm2 == 402 * 2000
}

test "a slope slows people down, whichever way it goes" {
  expect speed_on(0) == 100 and speed_on(8.3) == 83 and speed_on(-25) == 50
}

test "numbers and names are checked as they come in" {
  expect refusal([set("density_limit", 6)])
    == `"density_limit": must be above 0 and at most 5 people per square metre`
  expect refusal([set("walkways.Bridge.width_m", 0.2)])
    == `"walkways[2].width_m": must be from 0.5 to 1,000 metres`
  expect refusal([set_json("groups.Amal.size", each("0", "-1", "2.5"))])
    .starts_with(`"groups[0].size"`)
  expect refusal([set("groups.Amal.name", each("", " A", "A\nB"))]).starts_with(`"groups[0].name"`)
  expect refusal([set("groups.Amal.gather", "07:00")]).contains("gather")
}

test "each number is accepted at both ends of its range, and refused just beyond them" {
  (path, inside, outside) = each(
    ("density_limit", ["0.01", "5"], ["0", "5.01"]),
    ("waiting_areas.West camp.area_m2", ["1", "10000000"], ["0.99", "10000000.01"]),
    ("walkways.Bridge.length_m", ["4.02", "100000"], ["4.01", "100000.01"]),
    ("walkways.Bridge.width_m", ["0.5", "1000"], ["0.49", "1000.01"]),
    ("walkways.Bridge.slope_percent", ["-25", "25"], ["-25.01", "25.01"]),
    ("groups.Amal.size", ["1", "10000000"], ["0", "10000001"]),
    ("max_spread_minutes", ["1", "6000"], ["0", "6001"]),
  )
  for number in inside {
    expect refusal([set_json(path, number)]) == "it was accepted"
  }

  for number in outside {
    expect refusal([set_json(path, number)]) != "it was accepted"
  }
}

test "a plan needs a group, and a group needs a route" {
  expect refusal([no_groups]) == "the plan has no groups"
  expect refusal([set_json("groups.Amal.routes", "[]")]) == `"groups[0].routes": can't be empty`
}

test "a map whose parts don't fit together is refused" {
  expect refusal([set("junctions", ["Fork", "Gate"])]) == `the name "Gate": it's used twice`
  expect refusal([set("walkways.Bridge.from", "Gate")])
    == `walkway "Bridge": "Gate" isn't a waiting area or a junction`
  expect refusal([set("walkways.Bridge.to", "Gat")])
    == `walkway "Bridge": "Gat" isn't a waiting area, a junction or an exit`
}

test "a route has to lead from a waiting area to an exit without a gap" {
  expect refusal([set("routes.East.walkways", ["Fork"])]) == `route "East": "Fork" isn't a walkway`
  expect refusal([set("routes.East.walkways", ["Bridge"])])
    == `route "East": it has to start at a waiting area`
  expect refusal([set("routes.East.walkways", ["East road"])])
    == `route "East": it has to end at an exit`
  expect refusal([set("routes.East.walkways", ["East road", "West road"])])
    == `route "East": "West road" starts at "West camp", not at "Fork"`
  expect refusal([set("routes.West.name", "East")]) == `route "East": it's listed twice`
}

test "a group needs its own name, routes from one place, and times in order" {
  expect refusal([set("groups.Badr.name", "Amal")]) == `group "Amal": it's listed twice`
  expect refusal([set("groups.Amal.routes", ["North"])]) == `group "Amal": "North" isn't a route`
  expect refusal([set("groups.Amal.routes", ["East", "West"])])
    == `group "Amal": its routes have to start at the same waiting area`
  expect refusal([set("groups.Amal.latest", "8.30")])
    == `group "Amal": "8.30" isn't a time such as 08:05`
  expect refusal([set("groups.Amal.latest", "07:59")])
    .starts_with(`group "Amal": its window ends before it starts`)
  expect refusal([set("groups.Amal.gathers", "08:01")])
    == `group "Amal": it gathers after its window opens`
}

test "a prayer needs a length, and places where people can stand" {
  expect refusal([new_prayer("12:20", "12:20")]) == `prayer "Dhuhr": it has to end after it starts`
  expect refusal([new_prayer("12:20", "12:40", at: ["Fork"])])
    == `prayer "Dhuhr": "Fork" isn't a waiting area or a walkway`
}

// Minutes around a time that matters, so that the drawn times often tie.
type Offset = Int where -2 <= it <= 2

test "an overnight plan is refused for its first prayer that's over before anyone gathers" (
  gatherings: [Offset; 2],
  closings: [Offset; 2],
  ends: [Offset; 3],
) {
  var edits: List<Edit> = [no_groups]
  for at in 0..2 {
    edits.push(new_group("G{at}", 1, "East", "23:00", clock.format(24 * 60 + closings[at])))
    edits.push(set("groups.G{at}.gathers", clock.format(20 * 60 + gatherings[at])))
  }

  for at, end in ends {
    edits.push(new_prayer("19:4{at}", clock.format(20 * 60 + end), name: "P{at}"))
  }

  source = edited(merge, edits)
  missed = ends.find_where(end => end <= gatherings[0] and end <= gatherings[1])
  if closings.any(closing => closing >= 0) and missed is some(at) {
    expect read(source) fails BadPlan { message }
      and message
        == "prayer \"P{at}\": it's over before any group gathers, so remove it, "
          + "or write 19:4{at} the next day as 43:4{at}"
  } else {
    expect read(source).prayers.size == 3
  }
}

test "a prayer is only hot if the plan says so" {
  dhuhr = new_prayer("12:20", "12:40")
  expect not plan_of(merge, [dhuhr]).prayers[0].is_hot

  is_hot = each(false, true)
  expect plan_of(merge, [dhuhr, set("prayers.Dhuhr.hot", is_hot)]).prayers[0].is_hot == is_hot
}

test "anything else for a prayer's `hot` is refused by name" {
  value = each(`"yes"`, `"true"`, "1", "0", "null", "[true]", `{}`)
  expect refusal([new_prayer("12:20", "12:40"), set_json("prayers.Dhuhr.hot", value)])
    .starts_with(`"prayers[0].hot"`)
}

test "a plan may list up to six paces, in any order" {
  expect plan_of(merge).paces == [] and plan_of(merge, [set_json("paces", "[]")]).paces == []
  expect plan_of(merge, [set("paces", [100, 100_000, 20, 500, 21, 200])]).paces
    == [100_000, 500, 200, 100, 21, 20]
}

test "anything else in a plan's paces is refused by name" {
  paces = each(
    "[19]",
    "[100001]",
    "[200, -200]",
    "[200.5]",
    `["200"]`,
    "[null]",
    "[[200]]",
    "[1e30]",
    "[200, 100, 200]",
    "[20, 21, 22, 23, 24, 25, 26]",
    "200",
    "null",
    `"free"`,
    `{}`,
    "true",
  )
  expect refusal([set_json("paces", paces)]).starts_with(`"paces`)
}
