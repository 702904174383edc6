// Reads a plan from JSON, and refuses one whose parts don't fit together.

import json { Json }
import ./cells
import ./clock { Minute, minutes_per_day }
import ./plan { Group, Headcount, Place, Plan, Prayer, Route }
import ./release { Pace }

pub data BadPlan { message: Text }

type Name = Text where is_name(it), "must be one line of text, with no space at either end"

fn is_name(text: Str) -> Bool {
  not text.is_empty()
    and text.trim() == text
    and not text.char_list().any(c => c.is_unsafe_to_print())
}

type Hundredths = Decimal(2)

// Nobody can walk into a jam, so a limit near the jam density would pass even a blocked walkway.
type Limit = Hundredths where 0 < it <= 5, "must be above 0 and at most 5 people per square metre"
type Area = Hundredths where 1 <= it <= 10_000_000, "must be from 1 to 10,000,000 square metres"
type Width = Hundredths where 0.5 <= it <= 1000, "must be from 0.5 to 1,000 metres"
type Slope = Hundredths where -25 <= it <= 25, "must be from -25 to 25"
type Spread = Int where 1 <= it <= 6000
type Names = List<Name> where it.size > 0, "can't be empty"

type Paces = List<Pace>
  where it.size <= 6 and Set.of(it).size == it.size, "must list up to six different paces"

// A length that's too short is refused by `add_walkway`, whose message can name the walkway.
type Length = Hundredths where it <= 100_000, "must be from 4.02 to 100,000 metres"

data PlanFile {
  density_limit: Limit,
  max_spread_minutes: Spread?,
  waiting_areas: List<AreaEntry>,
  junctions: List<Name> = [],
  exits: Names,
  walkways: List<WalkwayEntry>,
  routes: List<RouteEntry>,
  groups: List<GroupEntry>,
  prayers: List<PrayerEntry> = [],
  paces: Paces = [],
}

PlanFile is Json

data AreaEntry { name: Name, area_m2: Area, shaded: Bool = false }

data WalkwayEntry {
  name: Name,
  from: Name,
  to: Name,
  length_m: Length,
  width_m: Width,
  slope_percent: Slope = 0,
  shaded: Bool = false,
}

data RouteEntry { name: Name, walkways: Names }

data GroupEntry {
  name: Name,
  size: Headcount,
  routes: Names,
  gathers: Text?,
  earliest: Text,
  latest: Text,
}

// With no `at`, a prayer stops people everywhere.
data PrayerEntry { name: Name, start: Text, end: Text, at: Names?, hot: Bool = false }

// What a name on the map stands for. Each number is a position in the Plan.
type Feature = area(place: Size) | junction | exit(Size) | walkway(place: Size)

// A plan that's being put together, with the names that it has so far.
type Draft { plan: Plan, features: Map<Text, Feature> = Map() }
  claim @plan.groups_start_on_routes()
  claim @plan.place_of.size == @plan.cells.size
  claim every at, place in @plan.places {
    place.first_cell < place.end_cell <= @plan.place_of.size
      and every cell in place.first_cell..place.end_cell { @plan.place_of[cell] == at }
  }

  // Each name stands for the part of the plan that has it, and no walkway starts at an exit.
  claim every at, name in @plan.exits { @features.get(name) is some(:exit(exit)) and exit == at }
  claim every name, feature in @features {
    match feature {
      :area(at) => @plan.places.get(at) is some(place)
        and place.from == name
        and place.to == name
        and place.end_cell == place.first_cell + 1
      :junction => true
      :exit(at) => @plan.exits.get(at) == name
      :walkway(at) => @plan.places.get(at) is some(place)
        and @features.get(place.from) is some(:area(_) | :junction)
    }
  }

pub fn read(source: [u8]) -> Plan {
  claim if succeeds { result.fits_together() }

  file = json.decode_strict<PlanFile>(source) catch e { fail BadPlan { message: "{e}" } }
  build(file)
}

// The group has the entry's size and times.
spec fn GroupEntry.describes(self, group: Group) -> Bool {
  group.name == @name
    and group.size == @size
    and clock.parse(@earliest) == group.earliest
    and clock.parse(@latest) == group.latest
    and clock.parse(@gathers else @earliest) == group.gathers
}

spec fn AreaEntry.bounds(self, plan: Plan, place: Int) -> Bool {
  plan.has_place_within(place, @name, @area_m2.units * 100)
}

spec fn WalkwayEntry.bounds(self, plan: Plan, place: Int) -> Bool {
  plan.has_place_within(place, @name, @length_m.units * @width_m.units)
}

fn build(file: PlanFile) -> Plan {
  claim if succeeds {
    result.fits_together() and result.density_limit <= cells.highest_limit
  }

  // The rules are judged by the steward's own figures, and no group or exit is dropped.
  claim if succeeds {
    result.density_limit == file.density_limit.units
      and result.max_spread_minutes == file.max_spread_minutes
      and result.exits == file.exits
      and result.groups.size == file.groups.size
      and every at, entry in file.groups { entry.describes(result.groups[at]) }
  }

  // No place is rehearsed with more ground than the file gives it.
  claim if succeeds {
    result.places.size == file.waiting_areas.size + file.walkways.size
      and (every at, area in file.waiting_areas { area.bounds(result, at) })
      and every at, walkway in file.walkways {
        walkway.bounds(result, file.waiting_areas.size + at)
      }
  }

  // If a plan runs past midnight, none of its prayers is over before anyone has come.
  claim if succeeds and result.groups.any(group => group.latest >= 24 * 60) {
    every prayer in result.prayers {
      any group in result.groups { group.gathers < prayer.end }
    }
  }

  var draft = Draft {
    plan: Plan {
      density_limit: file.density_limit.units,
      max_spread_minutes: file.max_spread_minutes,
      places: [],
      cells: [],
      place_of: [],
      exits: [],
      routes: [],
      groups: [],
      prayers: [],
      paces: file.paces.sorted().reversed(),
    },
  }

  for done, area in file.waiting_areas {
    invariant draft.plan.places.size == done
    invariant every at in 0..done { file.waiting_areas[at].bounds(draft.plan, at) }

    draft.add_area(area)
  }

  for name in file.junctions { draft.add_junction(name) }
  for done, name in file.exits {
    invariant draft.plan.exits == file.exits[..done]

    draft.add_exit(name)
  }

  for done, walkway in file.walkways {
    invariant draft.plan.places.size == file.waiting_areas.size + done
    invariant every at, area in file.waiting_areas { area.bounds(draft.plan, at) }
    invariant every at in 0..done {
      file.walkways[at].bounds(draft.plan, file.waiting_areas.size + at)
    }

    draft.add_walkway(walkway)
  }

  for route in file.routes { draft.add_route(route) }
  for done, group in file.groups {
    invariant draft.plan.groups.size == done
    invariant every at in 0..done { file.groups[at].describes(draft.plan.groups[at]) }

    draft.add_group(group)
  }

  for prayer in file.prayers { draft.add_prayer(prayer) }
  if file.groups.is_empty() { fail BadPlan { message: "the plan has no groups" } }
  take draft.plan
}

fn bad(kind: Str, name: Str, problem: Str) -> BadPlan {
  BadPlan { message: "{kind} \"{name}\": {problem}" }
}

fn Draft.check_unused(self, name: Str) {
  if @features.has(name) { fail bad("the name", name, "it's used twice") }
}

// The earlier places keep their ground.
spec fn has_one_more_place(before: Plan, after: Plan) -> Bool {
  after.places.size == before.places.size + 1 and every at, place in before.places {
    after.places[at] == place and after.ground_cm2(place) == before.ground_cm2(place)
  }
}

// Returns the new place's position.
fn Draft.add_place(
  edit self,
  name: Str,
  from: Str,
  to: Str,
  ground: [cells.Cell],
  is_shaded: Bool,
) -> Size {
  proved require not ground.is_empty()
  claim has_one_more_place(old @plan, @plan)
  claim @plan.has_place_within(result, name, ground.sum(cell => cell.area_cm2))

  first_cell = @plan.cells.size
  @plan.cells.append(ground.map(cell => cells.Cell { ..cell, is_shaded }))
  @plan.place_of.grow_to(@plan.cells.size, @plan.places.size)
  @plan.places.push(Place { name, from, to, first_cell, end_cell: @plan.cells.size })
  @plan.places.size - 1
}

fn Draft.add_area(edit self, area: AreaEntry) {
  claim if succeeds {
    has_one_more_place(old @plan, @plan) and area.bounds(@plan, @plan.places.size - 1)
  }

  AreaEntry { name, area_m2, shaded } = area
  @check_unused(name)
  place = @add_place(name, name, name, [cells.waiting_area(area_m2.units * 100)], shaded)
  @features[name] = :area(place)
}

fn Draft.add_junction(edit self, name: Str) {
  @check_unused(name)
  @features[name] = :junction
}

fn Draft.add_exit(edit self, name: Str) {
  @check_unused(name)
  @features[name] = :exit(@plan.exits.size)
  @plan.exits.push(name)
}

fn Draft.add_walkway(edit self, walkway: WalkwayEntry) {
  claim if succeeds {
    has_one_more_place(old @plan, @plan) and walkway.bounds(@plan, @plan.places.size - 1)
  }

  WalkwayEntry { name, from, to, length_m, width_m, slope_percent, shaded } = walkway
  if @features.get(from) is not some(:area(_) | :junction) {
    fail bad("walkway", name, "\"{from}\" isn't a waiting area or a junction")
  }

  if @features.get(to) is not some(:area(_) | :junction | :exit(_)) {
    fail bad("walkway", name, "\"{to}\" isn't a waiting area, a junction or an exit")
  }

  @check_unused(name)
  length_cm = cells.WalkwayCm.of(length_m.units)
    else fail bad("walkway", name, "it has to be at least 4.02 m long")
  ground = cells.walkway(length_cm, width_m.units, speed_on(slope_percent))
  place = @add_place(name, from, to, ground, shaded)
  @features[name] = :walkway(place)
}

// Each percent of slope, up or down, takes two percent off the walking speed.
fn speed_on(slope: Slope) -> cells.SpeedPercent { 100 - (2 * slope.units.abs()).ceil_div(100) }

fn Draft.add_route(edit self, route: RouteEntry) {
  claim @plan == Plan { ..old @plan, routes: @plan.routes }
  claim every known in @plan.routes {
    (old @plan.routes).has(known) or @plan.reaches_its_exit(known)
  }

  name = route.name
  if @plan.routes.any(other => other.name == name) { fail bad("route", name, "it's listed twice") }

  var path = List<Size>(), reached = ""
  for leg in route.walkways {
    invariant @plan.has_no_gap(path)
    invariant if path.last() is some(last) {
      @plan.place_at(last) is some(place) and place.to == reached and place.end_cell == last + 1
    }

    invariant every cell in path {
      @plan.place_at(cell) is some(place)
        and (place.to == reached or @features.get(place.to) is some(:area(_) | :junction))
    }

    some(:walkway(at)) =
      @features.get(leg) else fail bad("route", name, "\"{leg}\" isn't a walkway")
    Place { from, to, first_cell, end_cell, .. } = @plan.places[at]
    if not path.is_empty() and from != reached {
      fail bad("route", name, "\"{leg}\" starts at \"{from}\", not at \"{reached}\"")
    }

    if @features.get(from) is some(:area(area)) { path.push(@plan.places[area].first_cell) }
    if path.is_empty() { fail bad("route", name, "it has to start at a waiting area") }
    path.append(List<Size>.filled_by(end_cell - first_cell, offset => first_cell + offset))
    reached = to
  }

  some(:exit(exit)) =
    @features.get(reached) else fail bad("route", name, "it has to end at an exit")
  @plan.routes.push(Route { name, cells: path, exit })
}

fn Draft.add_group(edit self, group: GroupEntry) {
  claim @plan == Plan { ..old @plan, groups: @plan.groups }
  claim if succeeds {
    @plan.groups.last() is some(added)
      and @plan.groups == old @plan.groups + [added]
      and group.describes(added)
  }

  name = group.name
  if @plan.groups.any(other => other.name == name) { fail bad("group", name, "it's listed twice") }

  var routes = List<Size>()
  for wanted in group.routes {
    route = @plan.routes.find_where(each_route => each_route.name == wanted)
      else fail bad("group", name, "\"{wanted}\" isn't a route")
    routes.push(route)
  }

  start_cell = @plan.routes[routes[0]].cells[0]
  if routes.any(route => @plan.routes[route].cells[0] != start_cell) {
    fail bad("group", name, "its routes have to start at the same waiting area")
  }

  earliest = read_time("group", name, group.earliest)
  latest = read_time("group", name, group.latest)
  gathers = read_time("group", name, group.gathers else group.earliest)
  if latest < earliest {
    fail bad("group", name, "its window ends before it starts (write 01:30 the next day as 25:30)")
  }

  if earliest < gathers { fail bad("group", name, "it gathers after its window opens") }
  @plan.groups.push(Group { name, size: group.size, start_cell, gathers, earliest, latest, routes })
}

fn Draft.add_prayer(edit self, prayer: PrayerEntry) {
  claim @plan == Plan { ..old @plan, prayers: @plan.prayers }

  name = prayer.name
  start = read_time("prayer", name, prayer.start)
  end = read_time("prayer", name, prayer.end)
  if end <= start { fail bad("prayer", name, "it has to end after it starts") }

  // Prayers don't repeat daily, so one that's meant for the next day would stop nobody.
  is_overnight = @plan.groups.any(group => group.latest >= minutes_per_day)
  if is_overnight and @plan.groups.all(group => end <= group.gathers) {
    fail bad(
      "prayer",
      name,
      "it's over before any group gathers, so remove it, or {next_day_hint(start)}",
    )
  }

  everywhere = @plan.places.map(place => place.name)
  names: [Text] = prayer.at else everywhere
  var places = List<Size>()
  for wanted in names {
    some(:area(place) | :walkway(place)) = @features.get(wanted)
      else fail bad("prayer", name, "\"{wanted}\" isn't a waiting area or a walkway")
    places.push(place)
  }

  @plan.prayers.push(Prayer { name, start, end, places, is_hot: prayer.hot })
}

fn next_day_hint(minute: Minute) -> Text {
  time_of_day = minute % minutes_per_day
  "write {clock.format(time_of_day)} the next day as {clock.format(time_of_day + minutes_per_day)}"
}

fn read_time(kind: Str, name: Str, text: Str) -> Minute {
  clock.parse(text) else fail bad(kind, name, "{json.quote(text)} isn't a time such as 08:05")
}
