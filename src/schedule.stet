// When each of a plan's groups is released, or why it isn't.

import csv
import json
import ./clock { Minute }
import ./faults { Fault }
import ./plan { Group, Plan }
import ./release { Pace, Release }

pub type Unplaced =
  | untried  // The planner has yet to try it with the others as they stand. It's never reported.
  | no_time_given
  | outside_window(Minute)
  | during_prayer(Minute, prayer: Size)
  | window_in_prayer
  | no_safe_time(first: Obstacle, slowest: Obstacle?)  // Both are at its first permitted minute.

// What went wrong when this release was tried for a group.
pub data Obstacle { release: Release, closed: Size?, fault: Fault }

pub type Slot = released(Release) | unplaced(Unplaced)

// There's a slot for each group, in the plan's order.
pub data Schedule { slots: List<Slot> }

// Every group is either released inside its window, or unplaced.
pub spec fn keeps_windows(plan: Plan, slots: [Slot]) -> Bool {
  slots.size == plan.groups.size and every at, slot in slots {
    if slot is :released(release) {
      plan.groups[at].earliest <= release.minute <= plan.groups[at].latest
    }
  }
}

pub fn Schedule.releases(self) -> List<Release?> {
  @slots.map(slot => if slot is :released(release) { release } else { none })
}

pub fn Schedule.unplaced_count(self) -> Int { @slots.count(slot => slot is :unplaced(_)) }

// Whether any group that's placed has a pace.
pub fn Schedule.has_pace(self) -> Bool {
  @slots.any(slot => slot is :released(release) and release.pace is not none)
}

// Releases the group in this way, if its minute is permitted.
pub fn slot_at(plan: Plan, group: Group, release: Release) -> Slot {
  claim if result is :released(given) {
    given == release and group.earliest <= given.minute <= group.latest
  }

  minute = release.minute
  if not group.earliest <= minute <= group.latest { return :unplaced(:outside_window(minute)) }
  if plan.prayer_at(group.start_cell, minute) is some(prayer) {
    return :unplaced(:during_prayer(minute, prayer))
  }

  :released(release)
}

pub data BadSchedule { message: Text }

data Row { group: Text, release: Text, pace: Text = "" }
Row is csv.Csv

// Reads a steward's own times, from CSV with the columns `group`, `release` and perhaps `pace`.
pub fn read(plan: Plan, source: Str) -> Schedule {
  claim if succeeds { keeps_windows(plan, result.slots) }

  check_headings(source)
  text = without_blank_rows(source)
  options = csv.RecordOptions { allow_missing: ["pace"], trim_cells: true }
  rows = csv.decode<Row>(text, ',', options) catch e { fail BadSchedule { message: "{e}" } }

  var slots = List<Slot>.filled(plan.groups.size, :unplaced(:no_time_given))
  var seen = Set<Size>()
  for row in rows {
    at = plan.groups.find_where(group => group.name == row.group)
      else fail bad_row(row, "it isn't in the plan")
    if seen.has(at) {
      fail bad_row(row, "it's listed twice, but a group is released all at once")
    }

    seen.add(at)
    pace = read_pace(row)
    if row.release.is_empty() { continue }

    minute = clock.parse(row.release)
      else fail bad_row(row, "{json.quote(row.release)} isn't a time such as 08:05")
    slots[at] = slot_at(plan, plan.groups[at], Release { minute, pace })
  }

  Schedule { slots }
}

// What the decoder trims from a cell. It leaves other white space, such as a line break.
const padding = ascii_set(" \t")

// The decoder ignores a column that it doesn't know, so a misspelled `pace` would free every group.
fn check_headings(source: Str) {
  var reader = csv.reader(source, ',')
  _ = reader.next() catch _ { return }  // Invalid CSV is left for the decoder to report.
  for name in reader.row {
    heading = name.trim_chars(padding)
    if heading != "pace" and heading.lower_ascii().contains("pace") {
      fail BadSchedule {
        message: "heading {json.quote(heading)}: write exactly \"pace\" for a column of paces, "
          + "and leave those letters out of any other heading",
      }
    }
  }
}

// An empty cell means that the group is free.
fn read_pace(row: Row) -> Pace? {
  if row.pace.is_empty() { return none }
  if row.pace.parse_digits(10) is some(number) and Pace.of(number) is some(pace) { return pace }
  fail bad_row(row, "{json.quote(row.pace)} isn't a pace from 20 to 100000, in plain digits")
}

// Empties the line of each blank row after the header. The decoder then skips it, even if it had
// the wrong number of cells, and still counts it in line numbers.
fn without_blank_rows(source: Str) -> Text {
  var lines = source.split('\n').list(), reader = csv.reader(source, ','), is_header = true

  // Invalid CSV is left for the decoder to report.
  while reader.next() catch _ { false } {
    is_blank = reader.row.all(cell => cell.trim_chars(padding).is_empty())
    if is_blank and not is_header { lines[reader.line - 1] = "" }
    is_header = false
  }

  lines.join("\n")
}

// Writes what `read` reads. An unplaced group's time is left empty.
pub fn write(plan: Plan, schedule: Schedule) -> Text {
  var out = csv.Writer.for_programs(',', line_ending: :lf)
  columns = if schedule.has_pace() { 3 } else { 2 }
  header: List<Text> = ["group", "release", "pace"]
  out.write_row(header[..columns])
  for at, release in schedule.releases() {
    row: List<Text> = [
      plan.groups[at].name,
      release.map(due => clock.format(due.minute)) else "",
      if release?.pace is some(pace) { "{pace}" } else { "" },
    ]
    out.write_row(row[..columns])
  }

  out.take_text()
}

fn bad_row(row: Row, problem: Str) -> BadSchedule {
  BadSchedule { message: "group {json.quote(row.group)}: {problem}" }
}
