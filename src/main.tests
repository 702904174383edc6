// These tests run the real main on a simulated machine. They follow the helpers, by subject.
import server/scenarios { CommandResult, check_all_or_nothing, read_file, run_command, write_file }
import ./edits { edited, new_group, new_prayer, no_groups, remove, set }
import ./samples

const reports = embed "../test/reports/"

// The output that's kept under this name in test/reports/.
fn expected(name: Str) -> Text {
  (_, bytes) = reports.first_where(((file, _)) => file == name) else panic("no such report")
  bytes.utf8() else panic("a report is text")
}

// Runs the scene on a machine with an empty disk.
fn with_tool(scene: fn()) { scenarios.run(main, autostart: false, scene) }

// Each of these writes the plan to plan.json, and runs a command on it.
fn run_plan(plan: Str, options: Str = "") -> CommandResult {
  write_file("plan.json", plan)
  run_command("plan plan.json {options}")
}

// The schedule goes in times.csv.
fn run_check(plan: Str, csv: Str, options: Str = "") -> CommandResult {
  write_file("plan.json", plan)
  write_file("times.csv", csv)
  run_command("check plan.json times.csv {options}")
}

// Each schedule comes with the name of its file.
fn run_compare(plan: Str, schedules: [(Str, Str)], options: Str = "") -> CommandResult {
  write_file("plan.json", plan)
  for (name, csv) in schedules { write_file(name, csv) }
  run_command("compare plan.json {schedules.map(((name, _)) => name).join(" ")} {options}")
}

// These make a schedule of some rows.
fn free_csv(rows: Str) -> Text { "group,release\n{rows}" }
fn paced_csv(rows: Str) -> Text { "group,release,pace\n{rows}" }

// Schedules for `merge` and `two_gates`.
const together: Text = free_csv("Amal,08:00\nBadr,08:00\n")
const in_turn: Text = free_csv("Amal,08:00\nBadr,08:04\n")

// The group's window opens a minute before the prayer.
fn before_dhuhr(size: Int, latest: Str) -> Text {
  edited(samples.one_group(size, "12:19", latest), [new_prayer("12:20", "12:40")])
}

// ---- Checking and comparing schedules ----

test "check reports a crowded schedule, and doesn't accept it" with scenarios {
  with_tool(() => {
    expect run_check(samples.merge, together)
      == CommandResult { exit_code: 1, stdout: expected("together.txt") }
  })
}

test "check accepts groups that take turns" with scenarios {
  with_tool(() => {
    result = run_check(samples.merge, in_turn)
    expect result.exit_code == 0
    expect result.stdout.contains("\nAll exits open: 1,100 of 1,100 people out.\n")
    expect result.stdout.ends_with("\nACCEPTABLE\n")
  })
}

test "a schedule that leaves a group out isn't acceptable" with scenarios {
  with_tool(() => {
    result = run_check(samples.merge, free_csv("Amal,08:00\nBadr,09:00\n"))
    expect result.exit_code == 1 and result.stdout.ends_with("\nNOT ACCEPTABLE\n")
    expect result.stdout.contains("\nBadr: 09:00 is outside its window, 08:00-08:30.\n")
  })
}

test "check says why each unplaced group's time won't do" with scenarios {
  with_tool(() => {
    groups = ["A", "B", "C", "D"].map(name => new_group(name, 100, "R", "12:00", "12:50"))
    expect run_check(samples.around_dhuhr(groups), free_csv("A,12:40\nB,12:51\nC,12:39\n"))
      == CommandResult { exit_code: 1, stdout: expected("three-unplaced.txt") }
  })
}

test "compare gives each schedule a row, and succeeds if any is acceptable" with scenarios {
  with_tool(() => {
    half = free_csv("Amal,08:00\n")
    schedules: [(Str, Str)] = [
      ("together.csv", together),
      ("in-turn.csv", in_turn),
      ("half.csv", half),
    ]
    expect run_compare(samples.two_gates, schedules)
      == CommandResult { stdout: expected("comparison.txt") }
    expect run_compare(samples.two_gates, [schedules[0], schedules[2]]).exit_code == 1
    expect run_compare(samples.two_gates, []).exit_code == 2
  })
}

// ---- Retests with an exit closed ----

test "each exit is closed in turn, or just those that --close names" with scenarios {
  with_tool(() => {
    both = run_check(samples.two_gates, together)
    expect both.exit_code == 1
    expect both.stdout.contains(
      "\nEast gate closed: 1,100 of 1,100 people out.\n  East road is over the limit, with 4.15"
    )
    expect both.stdout.contains(
      "\nWest gate closed: 1,100 of 1,100 people out.\n  East road is over the limit, with 4.23"
    )

    one = run_check(samples.two_gates, together, "--close 'West gate'")
    expect one.stdout.contains("West gate closed") and not one.stdout.contains("East gate closed")
    expect run_check(samples.two_gates, together, "--close 'West gate' --close 'West gate'") == one
    expect run_check(samples.two_gates, together, "--close 'East gate' --close 'West gate'") == both
    expect run_check(samples.two_gates, together, "--close Door")
      == CommandResult { exit_code: 2, stderr: "pilgrim: --close: Door isn't an exit\n" }
  })
}

test "--close can be repeated, and closes one exit at a time, in that order" with scenarios {
  with_tool(() => {
    csv = free_csv("A,08:00\nB,08:00\n")
    expect run_check(samples.three_exits, csv, "--close West --close North")
      == CommandResult { exit_code: 1, stdout: expected("two-of-three-closed.txt") }
  })
}

test "plan refuses to close an exit that isn't there" with scenarios {
  with_tool(() => {
    expect run_plan(samples.one_group(100, "08:00", "08:30"), "--close Door")
      == CommandResult { exit_code: 2, stderr: "pilgrim: --close: Door isn't an exit\n" }
  })
}

test "a report shows each retest, an unplaced group and a place at the limit" with scenarios {
  with_tool(() => {
    plan = edited(samples.two_gates, [
      set("groups.Amal.size", 1500),
      set("groups.Amal.gathers", "07:58"),
      set("groups.Amal.routes", ["Cross west"]),
    ])
    expect run_check(plan, free_csv("Amal,08:01\n"))
      == CommandResult { exit_code: 1, stdout: expected("retested.txt") }
  })
}

// ---- Finding times, and saving them ----

test "plan saves times that check then reports in the same words" with scenarios {
  with_tool(() => {
    planned = run_plan(samples.two_gates, "--save found.csv")
    expect planned.exit_code == 0
    expect read_file("found.csv") == "group,release\nAmal,08:00\nBadr,08:04\n"
    expect run_command("check plan.json found.csv") == planned
  })
}

test "plan lists a group that it can't place, and says why" with scenarios {
  with_tool(() => {
    tight = [set("groups.Amal.latest", "08:02"), set("groups.Badr.latest", "08:02")]
    result = run_plan(edited(samples.two_gates, tight))
    expect result.exit_code == 1 and result.stdout.ends_with("\nNOT ACCEPTABLE\n")
    expect result.stdout.contains(
      "\nBadr: no time in its window works. With a release at 08:00 and East gate closed, West road"
    )
  })
}

test "plan places a group that only fits once a later one has its time" with scenarios {
  with_tool(() => {
    expect run_plan(samples.shared_bridge)
      == CommandResult { stdout: expected("placed-in-a-round.txt") }
  })
}

test "what plan says of an unplaced group is true with the others as printed" with scenarios {
  with_tool(() => {
    plan = edited(samples.shared_bridge, [
      set("paces", [100]),
      no_groups,
      new_group("C", 3100, "RB", "08:00", "08:02"),
      new_group("A", 500, "RA", "08:00", "08:02"),
      new_group("B", 500, "RB", "08:00", "08:02"),
    ])
    expect run_plan(plan)
      == CommandResult { exit_code: 1, stdout: expected("left-out-of-every-round.txt") }
  })
}

test "--save replaces a steward's own schedule, even with one that isn't acceptable"
    with scenarios {
  with_tool(() => {
    plan = samples.around_dhuhr([
      new_group("A", 600, "R", "12:00", "12:15"),
      new_group("B", 200, "R", "12:01", "12:03"),
      new_group("C", 100, "R", "12:20", "12:39"),
    ])
    write_file("s.csv", "group,release,steward\nA,12:00,North team\nB,12:01,South team\n")
    expect run_plan(plan, "--save s.csv")
      == CommandResult { exit_code: 1, stdout: expected("window-in-prayer.txt") }
    expect read_file("s.csv") == "group,release\nA,12:02\nB,12:01\nC,\n"

    write_file("early.csv", free_csv("A,12:00\nB,12:01\n"))
    expect run_command("compare plan.json s.csv early.csv")
      == CommandResult { exit_code: 1, stdout: expected("none-acceptable.txt") }
  })
}

test "--save never replaces the plan, or leaves half a file" with scenarios {
  with_tool(() => {
    expect run_plan(samples.merge, "--save {each("plan.json", "./plan.json")}")
      == CommandResult { exit_code: 2, stderr: "pilgrim: --save would overwrite the plan\n" }
    expect read_file("plan.json") == samples.merge

    write_file("times.csv", together)
    check_all_or_nothing("plan plan.json --save times.csv")
  })
}

// ---- Windows and prayers ----

test "check refuses a group whose last person sets off after its window" with scenarios {
  with_tool(() => {
    (size, exit_code, name) = each((148, 0, "just-in-time.txt"), (149, 1, "still-leaving.txt"))
    plan = samples.one_group(size, "08:00", "08:00")
    csv = free_csv("A,08:00\n")
    expect run_check(plan, csv) == CommandResult { exit_code, stdout: expected(name) }
    expect run_compare(plan, [("times.csv", csv)]).exit_code == exit_code
  })
}

test "plan leaves out a group that can't all set off inside its window" with scenarios {
  with_tool(() => {
    expect run_plan(samples.one_group(1000, "08:00", "08:05"))
      == CommandResult { exit_code: 1, stdout: expected("window-too-short.txt") }
  })
}

test "check refuses a group that a prayer in its waiting area cuts in two" with scenarios {
  with_tool(() => {
    (size, latest, name) =
      each((149, "13:00", "cut-in-two.txt"), (1200, "12:30", "late-and-cut.txt"))
    plan = before_dhuhr(size, latest)
    csv = free_csv("A,12:19\n")
    expect run_check(plan, csv) == CommandResult { exit_code: 1, stdout: expected(name) }
    expect run_compare(plan, [("times.csv", csv)]).exit_code == 1
  })
}

test "plan holds a group until after a prayer that would cut it in two" with scenarios {
  with_tool(() => {
    expect run_plan(before_dhuhr(1200, "13:00"))
      == CommandResult { stdout: expected("after-prayer.txt") }
  })
}

test "an overnight plan's dawn prayer is an error if it has the first day's time" with scenarios {
  with_tool(() => {
    refusal = CommandResult {
      exit_code: 2,
      stderr: `pilgrim: plan.json: prayer "Fajr": it's over before any group gathers, `
        + "so remove it, or write 05:00 the next day as 29:00\n",
    }

    expect run_check(samples.overnight, free_csv("A,28:58\n")) == refusal
    expect run_plan(samples.overnight) == refusal
  })
}

test "a dawn prayer that has the next day's time cuts a group in two" with scenarios {
  with_tool(() => {
    plan = edited(samples.overnight, [
      set("groups.A.gathers", "20:19"),
      remove("prayers"),
      new_prayer("20:00", "20:20", name: "Isha"),
      new_prayer("29:00", "29:20", name: "Fajr"),
    ])
    expect run_check(plan, free_csv("A,28:58\n"))
      == CommandResult { exit_code: 1, stdout: expected("overnight.txt") }
  })
}

// ---- The crowd on its way ----

test "a walkway of 4.02 m is rehearsed, and a shorter one is refused" with scenarios {
  with_tool(() => {
    csv = free_csv("A,12:20\n")
    expect run_check(samples.landing, csv) == CommandResult { stdout: expected("landing.txt") }

    shorter = edited(samples.landing, [set("walkways.Landing.length_m", 1)])
    expect run_check(shorter, csv) == CommandResult {
      exit_code: 2,
      stderr: "pilgrim: plan.json: walkway \"Landing\": it has to be at least 4.02 m long\n",
    }
  })
}

test "a crowded road is over the limit, even if it's drawn in parts" with scenarios {
  with_tool(() => {
    (plan, name) =
      each((samples.four_parts, "four-parts.txt"), (samples.shaded_end, "shaded-end.txt"))
    expect run_check(plan, free_csv("A,08:00\n"))
      == CommandResult { exit_code: 1, stdout: expected(name) }
  })
}

test "a long road doesn't hide the crush at its gate, even if it's drawn in parts" with scenarios {
  with_tool(() => {
    (plan, name) = each(
      (samples.long_road, "long-road.txt"),
      (samples.long_road_in_parts, "long-road-in-parts.txt"),
    )
    expect run_check(plan, paced_csv("A,08:00,\n"))
      == CommandResult { exit_code: 1, stdout: expected(name) }
  })
}

test "a long road doesn't invent a queue at a gate that carries the pace" with scenarios {
  with_tool(() => {
    accepted = CommandResult { stdout: expected("long-road-paced.txt") }
    expect run_check(samples.long_road_two_gates, paced_csv("A,08:00,200\n")) == accepted
    expect run_plan(edited(samples.long_road_two_gates, [set("paces", [100, 200])])) == accepted
  })
}

test "a stream stays even past junctions, a court and a prayer, or on a thin road" with scenarios {
  with_tool(() => {
    (plan, rows, name) = each(
      (samples.merge_and_fork, "A,08:00,150\nB,08:00,110\n", "merge-and-fork.txt"),
      (samples.court_and_ramp, "A,08:00,130\n", "court-and-ramp.txt"),
      (samples.thin_road, "A,08:00,\nB,08:05,\n", "thin-road.txt"),
    )
    expect run_check(plan, paced_csv(rows)) == CommandResult { stdout: expected(name) }
  })
}

test "a report says how many are stuck in gridlock" with scenarios {
  with_tool(() => {
    expect run_check(samples.tight_loop, free_csv("A,08:00\n"))
      == CommandResult { exit_code: 1, stdout: expected("gridlock.txt") }
  })
}

// ---- Paces ----

test "check rehearses paces that the plan doesn't list, and shows them" with scenarios {
  with_tool(() => {
    expect run_check(samples.narrow_gate, paced_csv("A,08:00,210\nB,08:05,\nC,08:10,1200\n"))
      == CommandResult { stdout: expected("three-paces.txt") }
  })
}

test "a slow pace can miss a window, or be cut by a prayer" with scenarios {
  with_tool(() => {
    expect run_check(samples.short_windows, paced_csv("A,08:00,50\nB,08:10,50\nC,08:19,30\n"))
      == CommandResult { exit_code: 1, stdout: expected("slow-paces.txt") }
  })
}

test "a pace holds the next group, but not one that goes another way or passes by" with scenarios {
  with_tool(() => {
    expect run_check(samples.two_ways_out, paced_csv("A,08:00,60\nB,08:01,\nC,08:01,\nD,08:00,\n"))
      == CommandResult { exit_code: 1, stdout: expected("behind-a-pace.txt") }
  })
}

test "a report has no column for paces unless a placed group has one" with scenarios {
  with_tool(() => {
    expect run_check(samples.merge, paced_csv("Amal,08:00,\nBadr,09:00,200\n"))
      == run_check(samples.merge, free_csv("Amal,08:00\nBadr,09:00\n"))
  })
}

test "plan saves the fastest pace that passes each retest, for check and compare" with scenarios {
  with_tool(() => {
    planned = run_plan(samples.paced_gates, "--save times.csv")
    expect planned == CommandResult { stdout: expected("paced-for-a-retest.txt") }
    expect read_file("times.csv") == "group,release,pace\nA,08:00,200\nB,08:03,\n"
    expect run_command("check plan.json times.csv") == planned

    write_file("free.csv", free_csv("A,08:00\nB,08:03\n"))
    expect run_command("compare plan.json free.csv times.csv")
      == CommandResult { stdout: expected("paced-comparison.txt") }
  })
}

test "plan uses no pace if it can place everyone without one" with scenarios {
  with_tool(() => {
    plan = samples.at_narrow_gate([150, 150, 150], "08:30")
    expect run_plan(edited(plan, [set("paces", [100])]), "--save times.csv")
      == CommandResult { stdout: expected("no-pace-needed.txt") }
    expect read_file("times.csv") == "group,release\nA,08:00\nB,08:01\nC,08:02\n"
  })
}

test "plan says what stopped the slowest pace too" with scenarios {
  with_tool(() => {
    plan = samples.at_narrow_gate([1000], "08:03")
    expect run_plan(edited(plan, [set("paces", [200, 500])]))
      == CommandResult { exit_code: 1, stdout: expected("no-pace-works.txt") }
  })
}

// ---- Hot prayers ----

test "plan holds a group in the shade until a hot prayer is over" with scenarios {
  with_tool(() => {
    expect run_plan(samples.hot_road, "--save times.csv")
      == CommandResult { stdout: expected("held.txt") }
    expect read_file("times.csv") == "group,release\nA,12:40\n"
  })
}

test "plan doesn't hold a group that isn't caught, or that gathers without shade" with scenarios {
  with_tool(() => {
    expect run_plan(samples.not_held) == CommandResult { stdout: expected("not-held.txt") }
  })
}

test "plan holds groups in the order of their release, and moves nobody else" with scenarios {
  with_tool(() => {
    expect run_plan(samples.held_in_turn) == CommandResult { stdout: expected("held-in-turn.txt") }
  })
}

test "a group keeps its time if holding it would overfill its camp" with scenarios {
  with_tool(() => {
    expect run_plan(samples.no_room_to_hold)
      == CommandResult { stdout: expected("no-room-to-hold.txt") }
  })
}

test "a group is held longer if it would be caught again" with scenarios {
  with_tool(() => {
    expect run_plan(samples.two_hot_prayers)
      == CommandResult { stdout: expected("two-hot-prayers.txt") }
  })
}

test "a held group keeps its pace, and being caught isn't a finding" with scenarios {
  with_tool(() => {
    expect run_plan(samples.held_at_a_pace, "--save times.csv")
      == CommandResult { stdout: expected("held-at-a-pace.txt") }
    expect read_file("times.csv") == "group,release,pace\nA,12:40,100\n"

    early = paced_csv("A,12:12,100\n")
    write_file("early.csv", early)
    expect run_command("compare plan.json early.csv times.csv")
      == CommandResult { stdout: expected("held-comparison.txt") }

    cool = edited(samples.held_at_a_pace, [remove("prayers.Dhuhr.hot")])
    expect run_check(samples.held_at_a_pace, early) == run_plan(cool)
  })
}

// ---- Untidy or wrong input ----

test "a spreadsheet's blank rows are skipped" with scenarios {
  with_tool(() => {
    expect run_check(samples.one_group(148, "08:00", "08:00"), free_csv(",\nA,08:00\n , \n"))
      == CommandResult { stdout: expected("just-in-time.txt") }
  })
}

test "an extra column is ignored, and so is a one-day plan's earlier prayer" with scenarios {
  with_tool(() => {
    plan = edited(samples.paced_gates, [new_prayer("05:00", "05:20")])
    csv = "group,release,pace,Steward\nA,08:00,200,North team\nB,08:10,,\n"
    expect run_check(plan, csv) == CommandResult { stdout: expected("extra-column.txt") }
  })
}

test "a column headed Pace is an error that says what to write" with scenarios {
  with_tool(() => {
    csv = "group,release,Pace\nA,08:00,20\nB,08:10,\n"
    refusal = CommandResult {
      exit_code: 2,
      stderr: `pilgrim: times.csv: heading "Pace": write exactly "pace" for a column of paces, `
        + "and leave those letters out of any other heading\n",
    }

    expect run_check(samples.paced_gates, csv, "--close South") == refusal
    expect run_compare(samples.paced_gates, [("times.csv", csv)], "--close South") == refusal
  })
}

test "an invalid pace is an error that names the group" with scenarios {
  with_tool(() => {
    plan = edited(samples.narrow_gate, [set("groups.A.name", "Amal")])
    expect run_check(plan, paced_csv("Amal,08:00,19\n")) == CommandResult {
      exit_code: 2,
      stderr: `pilgrim: times.csv: group "Amal": "19" isn't a pace from 20 to 100000, `
        + "in plain digits\n",
    }
  })
}

test "a `hot` that isn't true or false is an error that names it" with scenarios {
  with_tool(() => {
    result = run_plan(edited(samples.hot_road, [set("prayers.Dhuhr.hot", "yes")]))
    expect result.exit_code == 2 and result.stdout == "" and result.stderr.contains("hot")
  })
}

test "bad input is an error, with no verdict" with scenarios {
  with_tool(() => {
    expect run_check(samples.merge, free_csv("Noor,08:00\n")) == CommandResult {
      exit_code: 2,
      stderr: "pilgrim: times.csv: group \"Noor\": it isn't in the plan\n",
    }

    write_file("times.csv", in_turn)
    expect run_command(each("check none.json times.csv", "check plan.json none.json"))
      == CommandResult { exit_code: 2, stderr: "pilgrim: none.json: no such file or folder\n" }
    expect run_command("check times.csv plan.json")
      is CommandResult { exit_code: 2, stdout: "", .. }
    expect run_command("check plan.json").exit_code == 2
  })
}
