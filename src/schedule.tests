import ./edits { new_prayer, plan_of, set }
import ./samples { merge }
import ./times { free_at, paced_at }

fn slots_for(rows: Str) -> List<Slot> { read(plan_of(merge), "group,release\n{rows}").slots }

fn refusal(rows: Str) -> Text {
  _ = slots_for(rows) catch e { return e.message }
  "it was accepted"
}

test "both ends of a window are permitted, and rows may come in any order" {
  expect slots_for("Badr, 8:30\r\nAmal,08:00\r\n")
    == [:released(free_at(480)), :released(free_at(510))]
}

test "a group with a time outside its window, or with no time, is unplaced" {
  expect slots_for("Amal,07:59\nBadr,08:31\n")
    == [:unplaced(:outside_window(479)), :unplaced(:outside_window(511))]
  expect slots_for("Amal,\n") == [:unplaced(:no_time_given), :unplaced(:no_time_given)]
}

test "a row with no time doesn't hide the rows after it" {
  expect slots_for("Amal,\nBadr,08:10\n") == [:unplaced(:no_time_given), :released(free_at(490))]
}

table BlankCell | text: Str {
  empty         | ""
  spaces        | "  "
  tab           | "\t"
  quoted        | `" "`
}

data BlankRow { cells: List<BlankCell>, ends_in_crlf: Bool }

fn BlankRow.line(self) -> Text {
  @cells.map(cell => cell.text).join(",") + if @ends_in_crlf { "\r\n" } else { "\n" }
}

test "blank rows of any length make no difference to a schedule" (gaps: [List<BlankRow>; 3]) {
  blanks = gaps.map(gap => gap.map(row => row.line()).join(""))
  expect slots_for("{blanks[0]}Amal,08:00\n{blanks[1]}Badr,08:10\n{blanks[2]}")
    == [:released(free_at(480)), :released(free_at(490))]
}

test "a row with anything in it isn't blank" {
  expect refusal(each(",08:00\n", " ,08:00\n")) == `group "": it isn't in the plan`
  expect refusal(each("Amal\n", "Amal,08:00,\n", ",,x\n"))
    == "a row has a different number of cells than the header, on line 2"
  expect read(plan_of(merge), "group,release,note\n,,late\n") fails BadSchedule { .. }
}

test "a blank row counts as a line, and can't stand before the header" {
  expect refusal(",\n\n  \nAmal\n").ends_with("on line 5")
  expect read(plan_of(merge), ",\ngroup,release\n") fails BadSchedule { .. }
}

test "a group that has gathered early still waits for its window" {
  plan = plan_of(merge, [set("groups.Amal.gathers", "07:30")])
  expect slot_at(plan, plan.groups[0], free_at(479)) == :unplaced(:outside_window(479))
}

test "a row that can't be followed is refused" {
  expect refusal("Amal,08:00\nAmal,08:10\n")
    == `group "Amal": it's listed twice, but a group is released all at once`
  expect refusal("Noor,08:00\n") == `group "Noor": it isn't in the plan`
  expect refusal("Amal,soon\n") == `group "Amal": "soon" isn't a time such as 08:05`
  expect read(plan_of(merge), "group,time\nAmal,08:00\n") fails BadSchedule { .. }
}

test "a group isn't released while its own waiting area is at prayer" {
  plan = plan_of(merge, [new_prayer("08:10", "08:20", at: ["East camp"])])
  expect slot_at(plan, plan.groups[0], free_at(each(490, 499))) is :unplaced(:during_prayer(_, 0))
  expect slot_at(plan, plan.groups[0], free_at(each(489, 500))) is :released(_)
  expect slot_at(plan, plan.groups[1], free_at(495)) == :released(free_at(495))
}

test "a schedule reads back as it was written" {
  plan = plan_of(merge, [set("groups.Amal.name", `أمل, "the first"`)])
  written = Schedule { slots: [:released(free_at(485)), :unplaced(:no_time_given)] }
  expect read(plan, write(plan, written)) == written
}

test "a pace may be at either end of its range, and an empty cell is free" {
  expect read(plan_of(merge), "pace,group,release\n 20 ,Amal,08:00\n,,\n100000,Badr,08:10\n").slots
    == [:released(paced_at(480, 20)), :released(paced_at(490, 100_000))]
  expect read(plan_of(merge), "group,release,pace\nAmal,08:00, \nBadr,,200\n").slots
    == [:released(free_at(480)), :unplaced(:no_time_given)]
}

test "an invalid pace is refused, even if its group has no time or isn't placed" {
  pace = each("19", "100001", "0", "-200", "200.5", "1,200", "free", "99999999999999999999")
  source = "group,release,pace\nBadr,{each("08:00", "", "07:00")},\"{pace}\"\n"
  expect read(plan_of(merge), source) fails BadSchedule { message }
    and message == "group \"Badr\": \"{pace}\" isn't a pace from 20 to 100000, in plain digits"
}

// What a steward, or a spreadsheet, might put beside a word in a heading.
table Affix | text: Str | is_padding: Bool {
  nothing   | ""        | true
  spaces    | "  "      | true
  tab       | "\t"      | true
  new_line  | "\n"      | false
  no_break  | "\u{a0}"  | false
  letter    | "s"       | false
  units     | " (/min)" | false
}

type Letter = Int where 0 <= it < 4

test "a column that mentions pace is read or refused, and never ignored" (
  before: Affix,
  capitals: Set<Letter>,
  after: Affix,
  has_real_column: Bool,
) {
  word = List.filled_by(4, at => (if capitals.has(at) { "PACE" } else { "pace" })[at..at + 1])
  heading = before.text + word.join("") + after.text
  other = if has_real_column { "pace" } else { "Steward" }
  source = "group,\"{heading}\",release,{other}\nAmal,200,08:00,\n"
  if not (before.is_padding and capitals.is_empty() and after.is_padding) {
    expect read(plan_of(merge), source) fails BadSchedule { message }
      and message.starts_with("heading {json.quote(heading.trim_chars(ascii_set(" \t")))}: ")
  } else if has_real_column {
    expect read(plan_of(merge), source) fails BadSchedule { .. }
  } else {
    expect read(plan_of(merge), source).slots[0] == :released(paced_at(480, 200))
  }
}

test "a wrong heading for paces is refused wherever it is, even with no rows below it" {
  source =
    each("Pace,Pace,group,release\n", "\u{feff}PACE,group,release", "\ngroup,release,paces\r\n")
  expect read(plan_of(merge), source) fails BadSchedule { message }
    and message.starts_with("heading")
}

test "only a heading is refused for mentioning pace" {
  expect read(plan_of(merge), "\u{feff}pace,group,release,note\n20,Amal,08:00,Slow Pace\n").slots[0]
    == :released(paced_at(480, 20))
}

test "paces are written in plain digits, and only if a placed group has one" {
  plan = plan_of(merge)
  expect write(plan, Schedule {
    slots: [:released(paced_at(480, 1200)), :unplaced(:no_time_given)],
  }) == "group,release,pace\nAmal,08:00,1200\nBadr,,\n"

  expect write(plan, Schedule { slots: [:released(free_at(480)), :unplaced(:no_time_given)] })
    == "group,release\nAmal,08:00\nBadr,\n"
}

test "any paces read back as they were written" (paces: [Pace?; 2]) {
  plan = plan_of(merge)
  written = Schedule { slots: paces.map(pace => Slot.released(Release { minute: 485, pace })) }
  expect read(plan, write(plan, written)) == written
}
