// Generates plans, for tests that have to hold on any of them.

import ./plan { Plan }
import ./edits { object, plan_of }
import ./samples { metres }
import ./clock

// The choices in a generated plan. Two camps feed a merge, then a court, and then two gates.
pub data Sketch {
  limit: Choice,
  spread: Choice?,
  widths: [Choice; 5],
  longer_roads: [Choice; 2],  // Each camp's road is about one cell long, and this many more.
  north_slope: Choice,
  shaded_walkways: [Bool; 5],
  shaded_areas: [Bool; 3],
  court: Choice,
  groups: [GroupSketch; 3],
  prayers: [PrayerSketch?; 3],
}

pub type Choice = Int where 0 <= it <= 4

// From the slowest pace to one that no sketched walkway can carry.
pub type SketchPace = Int where 20 <= it <= 420

pub data GroupSketch {
  size: u8,
  is_from_east: Bool,
  prefers_north: Bool,
  gathers_early: Choice,
  opens: Choice,
  window: Choice,
}

// Prayers may overlap, and come in any order. Each stops people everywhere, or in just one place.
pub data PrayerSketch { start: Choice, only_in: Choice?, is_hot: Bool }

pub fn Sketch.plan(self) -> Plan {
  legs: [(Str, Str)] = [
    ("E", "Fork"),
    ("W", "Fork"),
    ("Fork", "Court"),
    ("Court", "N"),
    ("Court", "S"),
  ]
  var walkways = List<Text>(), routes = List<Text>(), groups = List<Text>()
  for at, (from, to) in legs {
    slope = if to == "N" { 6 * @north_slope } else { 0 }
    length = metres(max(300 + 500 * at + 400 * (@longer_roads.get(at) else 0), 402))
    walkways.push(
      object(
        "'name': '{from}-{to}', 'from': '{from}', 'to': '{to}', 'length_m': {length}, "
          + "'width_m': {@widths[at]}.8, 'slope_percent': {slope}, "
          + "'shaded': {@shaded_walkways[at]}"
      )
    )
  }

  for camp in ["E", "W"] {
    for gate in ["N", "S"] {
      routes.push(
        object("'name': '{camp}{gate}', 'walkways': ['{camp}-Fork', 'Fork-Court', 'Court-{gate}']")
      )
    }
  }

  for at, group in @groups { groups.push(group.json(at)) }

  var areas = List<Text>(), prayers = List<Text>()
  for at, (name, area) in [("E", 120), ("W", 200), ("Court", 10 + 20 * @court)] {
    areas.push(object("'name': '{name}', 'area_m2': {area}, 'shaded': {@shaded_areas[at]}"))
  }

  for sketch in @prayers {
    if sketch is some(chosen) { prayers.push(chosen.json()) }
  }

  spread = if @spread is some(most) { "'max_spread_minutes': {5 - most}, " } else { "" }
  plan_of(
    object(
      "'density_limit': {2 + @limit / 2}.{5 * (@limit % 2)}, 'waiting_areas': [{areas.join(", ")}], "
        + "'junctions': ['Fork'], 'exits': ['N', 'S'], 'walkways': [{walkways.join(", ")}], "
        + "'routes': [{routes.join(", ")}], 'groups': [{groups.join(", ")}], "
        + "{spread}'prayers': [{prayers.join(", ")}]"
    )
  )
}

fn GroupSketch.json(self, number: Int) -> Text {
  camp = if @is_from_east { "E" } else { "W" }
  routes = if @prefers_north { "'{camp}N', '{camp}S'" } else { "'{camp}S', '{camp}N'" }
  earliest = 5 * 60 + 10 + @opens
  latest = earliest + 1 + 2 * @window
  object(
    "'name': 'G{number}', 'size': {256 - Int(@size)}, 'routes': [{routes}], "
      + "'gathers': '{clock.format(earliest - @gathers_early)}', "
      + "'earliest': '{clock.format(earliest)}', 'latest': '{clock.format(latest)}'"
  )
}

fn PrayerSketch.json(self) -> Text {
  places = ["Court", "E", "W-Fork", "Fork-Court", "Court-S"]
  only = if @only_in is some(place) { ", 'at': ['{places[place]}']" } else { "" }
  object("'name': 'Fajr', 'start': '5:1{@start}', 'end': '5:1{@start + 2}', 'hot': {@is_hot}{only}")
}
