// These tests run the real main on a simulated machine.
import server/scenarios { CommandResult, check_all_or_nothing, read_file, run_command, write_file }
import ./edits { edited, new_group, new_prayer, no_groups, remove, set }
import ./samples

const together_report: Str = embed "../test/reports/together.txt"
const retested_report: Str = embed "../test/reports/retested.txt"
const comparison: Str = embed "../test/reports/comparison.txt"
const just_in_time_report: Str = embed "../test/reports/just-in-time.txt"
const still_leaving_report: Str = embed "../test/reports/still-leaving.txt"
const window_too_short_report: Str = embed "../test/reports/window-too-short.txt"
const cut_in_two_report: Str = embed "../test/reports/cut-in-two.txt"
const late_and_cut_report: Str = embed "../test/reports/late-and-cut.txt"
const after_prayer_report: Str = embed "../test/reports/after-prayer.txt"
const landing_report: Str = embed "../test/reports/landing.txt"
const three_paces_report: Str = embed "../test/reports/three-paces.txt"
const slow_paces_report: Str = embed "../test/reports/slow-paces.txt"
const behind_a_pace_report: Str = embed "../test/reports/behind-a-pace.txt"
const paced_for_a_retest_report: Str = embed "../test/reports/paced-for-a-retest.txt"
const paced_comparison: Str = embed "../test/reports/paced-comparison.txt"
const no_pace_needed_report: Str = embed "../test/reports/no-pace-needed.txt"
const no_pace_works_report: Str = embed "../test/reports/no-pace-works.txt"
const held_report: Str = embed "../test/reports/held.txt"
const not_held_report: Str = embed "../test/reports/not-held.txt"
const held_in_turn_report: Str = embed "../test/reports/held-in-turn.txt"
const no_room_to_hold_report: Str = embed "../test/reports/no-room-to-hold.txt"
const two_hot_prayers_report: Str = embed "../test/reports/two-hot-prayers.txt"
const held_at_a_pace_report: Str = embed "../test/reports/held-at-a-pace.txt"
const held_comparison: Str = embed "../test/reports/held-comparison.txt"
const four_parts_report: Str = embed "../test/reports/four-parts.txt"
const shaded_end_report: Str = embed "../test/reports/shaded-end.txt"
const extra_column_report: Str = embed "../test/reports/extra-column.txt"
const overnight_report: Str = embed "../test/reports/overnight.txt"
const placed_in_a_round_report: Str = embed "../test/reports/placed-in-a-round.txt"
const left_out_of_every_round_report: Str = embed "../test/reports/left-out-of-every-round.txt"
const long_road_report: Str = embed "../test/reports/long-road.txt"
const long_road_in_parts_report: Str = embed "../test/reports/long-road-in-parts.txt"
const long_road_paced_report: Str = embed "../test/reports/long-road-paced.txt"
const merge_and_fork_report: Str = embed "../test/reports/merge-and-fork.txt"
const court_and_ramp_report: Str = embed "../test/reports/court-and-ramp.txt"
const thin_road_report: Str = embed "../test/reports/thin-road.txt"

fn with_tool(scene: fn()) {
  files: [(Str, [u8])] = [
    ("merge.json", samples.merge),
    ("gates.json", samples.two_gates.replace(" gate", "-gate")),
    ("together.csv", "group,release\nAmal,08:00\nBadr,08:00\n"),
    ("in-turn.csv", "group,release\nAmal,08:00\nBadr,08:04\n"),
  ]

  scenarios.run(main, autostart: false, files: files, scene)
}

test "check reports a crowded schedule, and doesn't accept it" with scenarios {
  with_tool(() => {
    expect run_command("check merge.json together.csv")
      == CommandResult { exit_code: 1, stdout: together_report }
  })
}

test "check accepts groups that take turns" with scenarios {
  with_tool(() => {
    result = run_command("check merge.json in-turn.csv")
    expect result.exit_code == 0
    expect result.stdout.contains("\nAll exits open: 1,100 of 1,100 people out.\n")
    expect result.stdout.ends_with("\nACCEPTABLE\n")
  })
}

test "a schedule that leaves a group out isn't acceptable" with scenarios {
  with_tool(() => {
    write_file("late.csv", "group,release\nAmal,08:00\nBadr,09:00\n")
    result = run_command("check merge.json late.csv")
    expect result.exit_code == 1 and result.stdout.ends_with("\nNOT ACCEPTABLE\n")
    expect result.stdout.contains("\nBadr: 09:00 is outside its window, 08:00-08:30.\n")
  })
}

test "each exit is closed in turn, or just those that --close names" with scenarios {
  with_tool(() => {
    both = run_command("check gates.json together.csv")
    expect both.exit_code == 1
    expect both.stdout.contains(
      "\nEast-gate closed: 1,100 of 1,100 people out.\n  East road is over the limit, with 4.15"
    )
    expect both.stdout.contains(
      "\nWest-gate closed: 1,100 of 1,100 people out.\n  East road is over the limit, with 4.23"
    )

    one = run_command("check gates.json together.csv --close West-gate")
    expect one.stdout.contains("West-gate closed") and not one.stdout.contains("East-gate closed")
    expect run_command("check gates.json together.csv --close West-gate --close West-gate") == one
    expect run_command("check gates.json together.csv --close East-gate --close West-gate") == both
    expect run_command("check gates.json together.csv --close Door")
      == CommandResult { exit_code: 2, stderr: "pilgrim: --close: Door isn't an exit\n" }
  })
}

test "a report shows each retest, an unplaced group and a place at the limit" with scenarios {
  with_tool(() => {
    write_file("full.json", edited(samples.two_gates, [
      set("groups.Amal.size", 1500),
      set("groups.Amal.gathers", "07:58"),
      set("groups.Amal.routes", ["Cross west"]),
    ]))
    write_file("half.csv", "group,release\nAmal,08:01\n")
    expect run_command("check full.json half.csv")
      == CommandResult { exit_code: 1, stdout: retested_report }
  })
}

test "plan saves times that check then reports in the same words" with scenarios {
  with_tool(() => {
    planned = run_command("plan gates.json --save found.csv")
    expect planned.exit_code == 0
    expect read_file("found.csv") == "group,release\nAmal,08:00\nBadr,08:04\n"
    expect run_command("check gates.json found.csv") == planned
  })
}

test "plan lists a group that it can't place, and says why" with scenarios {
  with_tool(() => {
    write_file("tight.json", edited(samples.two_gates, [
      set("groups.Amal.latest", "08:02"),
      set("groups.Badr.latest", "08:02"),
    ]))
    result = run_command("plan tight.json")
    expect result.exit_code == 1 and result.stdout.ends_with("\nNOT ACCEPTABLE\n")
    expect result.stdout.contains(
      "\nBadr: no time in its window works. With a release at 08:00 and East gate closed, West road"
    )
  })
}

test "check refuses a group whose last person sets off after its window" with scenarios {
  with_tool(() => {
    (size, exit_code, stdout) = each((148, 0, just_in_time_report), (149, 1, still_leaving_report))
    write_file("road.json", samples.one_group(size, "08:00", "08:00"))
    write_file("times.csv", "group,release\nA,08:00\n")
    expect run_command("check road.json times.csv") == CommandResult { exit_code, stdout }
    expect run_command("compare road.json times.csv").exit_code == exit_code
  })
}

test "plan leaves out a group that can't all set off inside its window" with scenarios {
  with_tool(() => {
    write_file("road.json", samples.one_group(1000, "08:00", "08:05"))
    expect run_command("plan road.json")
      == CommandResult { exit_code: 1, stdout: window_too_short_report }
  })
}

// The group's window opens a minute before the prayer.
fn before_dhuhr(size: Int, latest: Str) -> Text {
  edited(samples.one_group(size, "12:19", latest), [new_prayer("12:20", "12:40")])
}

test "check refuses a group that a prayer in its waiting area cuts in two" with scenarios {
  with_tool(() => {
    (size, latest, stdout) =
      each((149, "13:00", cut_in_two_report), (1200, "12:30", late_and_cut_report))
    write_file("road.json", before_dhuhr(size, latest))
    write_file("times.csv", "group,release\nA,12:19\n")
    expect run_command("check road.json times.csv") == CommandResult { exit_code: 1, stdout }
    expect run_command("compare road.json times.csv").exit_code == 1
  })
}

test "plan holds a group until after a prayer that would cut it in two" with scenarios {
  with_tool(() => {
    write_file("road.json", before_dhuhr(1200, "13:00"))
    expect run_command("plan road.json") == CommandResult { stdout: after_prayer_report }
  })
}

test "an overnight plan's dawn prayer is an error if it has the first day's time" with scenarios {
  with_tool(() => {
    write_file("night.json", samples.overnight)
    write_file("times.csv", "group,release\nA,28:58\n")
    expect run_command(each("check night.json times.csv", "plan night.json")) == CommandResult {
      exit_code: 2,
      stderr: `pilgrim: night.json: prayer "Fajr": it's over before any group gathers, `
        + "so remove it, or write 05:00 the next day as 29:00\n",
    }
  })
}

test "a dawn prayer that has the next day's time cuts a group in two" with scenarios {
  with_tool(() => {
    write_file("night.json", edited(samples.overnight, [
      set("groups.A.gathers", "20:19"),
      remove("prayers"),
      new_prayer("20:00", "20:20", name: "Isha"),
      new_prayer("29:00", "29:20", name: "Fajr"),
    ]))
    write_file("times.csv", "group,release\nA,28:58\n")
    expect run_command("check night.json times.csv")
      == CommandResult { exit_code: 1, stdout: overnight_report }
  })
}

test "a walkway of 4.02 m is rehearsed, and a shorter one is refused" with scenarios {
  with_tool(() => {
    write_file("times.csv", "group,release\nA,12:20\n")
    write_file("landing.json", samples.landing)
    expect run_command("check landing.json times.csv") == CommandResult { stdout: landing_report }

    write_file("short.json", edited(samples.landing, [set("walkways.Landing.length_m", 1)]))
    expect run_command("check short.json times.csv") == CommandResult {
      exit_code: 2,
      stderr: "pilgrim: short.json: walkway \"Landing\": it has to be at least 4.02 m long\n",
    }
  })
}

test "a crowded road is over the limit, even if it's drawn in parts" with scenarios {
  with_tool(() => {
    (plan, stdout) =
      each((samples.four_parts, four_parts_report), (samples.shaded_end, shaded_end_report))
    write_file("road.json", plan)
    write_file("times.csv", "group,release\nA,08:00\n")
    expect run_command("check road.json times.csv") == CommandResult { exit_code: 1, stdout }
  })
}

test "a spreadsheet's blank rows are skipped" with scenarios {
  with_tool(() => {
    write_file("road.json", samples.one_group(148, "08:00", "08:00"))
    write_file("times.csv", "group,release\n,\nA,08:00\n , \n")
    expect run_command("check road.json times.csv") == CommandResult { stdout: just_in_time_report }
  })
}

fn check_paces(plan: Str, rows: Str) -> CommandResult {
  write_file("plan.json", plan)
  write_file("paces.csv", "group,release,pace\n{rows}")
  run_command("check plan.json paces.csv")
}

test "check rehearses paces that the plan doesn't list, and shows them" with scenarios {
  with_tool(() => {
    expect check_paces(samples.narrow_gate, "A,08:00,210\nB,08:05,\nC,08:10,1200\n")
      == CommandResult { stdout: three_paces_report }
  })
}

test "a slow pace can miss a window, or be cut by a prayer" with scenarios {
  with_tool(() => {
    expect check_paces(samples.short_windows, "A,08:00,50\nB,08:10,50\nC,08:19,30\n")
      == CommandResult { exit_code: 1, stdout: slow_paces_report }
  })
}

test "a pace holds the next group, but not one that goes another way or passes by" with scenarios {
  with_tool(() => {
    expect check_paces(samples.two_ways_out, "A,08:00,60\nB,08:01,\nC,08:01,\nD,08:00,\n")
      == CommandResult { exit_code: 1, stdout: behind_a_pace_report }
  })
}

test "a report has no column for paces unless a placed group has one" with scenarios {
  with_tool(() => {
    write_file("half.csv", "group,release\nAmal,08:00\nBadr,09:00\n")
    expect check_paces(samples.merge, "Amal,08:00,\nBadr,09:00,200\n")
      == run_command("check merge.json half.csv")
  })
}

test "an invalid pace is an error that names the group" with scenarios {
  with_tool(() => {
    expect check_paces(
      edited(samples.narrow_gate, [set("groups.A.name", "Amal")]),
      "Amal,08:00,19\n",
    )
      == CommandResult {
        exit_code: 2,
        stderr: `pilgrim: paces.csv: group "Amal": "19" isn't a pace from 20 to 100000, `
          + "in plain digits\n",
      }
  })
}

test "a column headed Pace is an error that says what to write" with scenarios {
  with_tool(() => {
    write_file("plan.json", samples.paced_gates)
    write_file("times.csv", "group,release,Pace\nA,08:00,20\nB,08:10,\n")
    command = each("check", "compare")
    expect run_command("{command} plan.json times.csv --close South") == CommandResult {
      exit_code: 2,
      stderr: `pilgrim: times.csv: heading "Pace": write exactly "pace" for a column of paces, `
        + "and leave those letters out of any other heading\n",
    }
  })
}

test "an extra column is ignored, and so is a one-day plan's earlier prayer" with scenarios {
  with_tool(() => {
    fajr = new_prayer("05:00", "05:20")
    write_file("plan.json", edited(samples.paced_gates, [fajr]))
    write_file("times.csv", "group,release,pace,Steward\nA,08:00,200,North team\nB,08:10,,\n")
    expect run_command("check plan.json times.csv") == CommandResult { stdout: extra_column_report }
  })
}

test "plan saves the fastest pace that passes each retest, for check and compare" with scenarios {
  with_tool(() => {
    write_file("paces.json", samples.paced_gates)
    planned = run_command("plan paces.json --save times.csv")
    expect planned == CommandResult { stdout: paced_for_a_retest_report }
    expect read_file("times.csv") == "group,release,pace\nA,08:00,200\nB,08:03,\n"
    expect run_command("check paces.json times.csv") == planned

    write_file("free.csv", "group,release\nA,08:00\nB,08:03\n")
    expect run_command("compare paces.json free.csv times.csv")
      == CommandResult { stdout: paced_comparison }
  })
}

test "plan uses no pace if it can place everyone without one" with scenarios {
  with_tool(() => {
    plan = samples.at_narrow_gate([150, 150, 150], "08:30")
    write_file("gate.json", edited(plan, [set("paces", [100])]))
    expect run_command("plan gate.json --save times.csv")
      == CommandResult { stdout: no_pace_needed_report }
    expect read_file("times.csv") == "group,release\nA,08:00\nB,08:01\nC,08:02\n"
  })
}

test "plan says what stopped the slowest pace too" with scenarios {
  with_tool(() => {
    plan = samples.at_narrow_gate([1000], "08:03")
    write_file("gate.json", edited(plan, [set("paces", [200, 500])]))
    expect run_command("plan gate.json")
      == CommandResult { exit_code: 1, stdout: no_pace_works_report }
  })
}

fn plan_for(source: Str) -> CommandResult {
  write_file("plan.json", source)
  run_command("plan plan.json --save times.csv")
}

test "a long road doesn't hide the crush at its gate, even if it's drawn in parts" with scenarios {
  with_tool(() => {
    (plan, stdout) = each(
      (samples.long_road, long_road_report),
      (samples.long_road_in_parts, long_road_in_parts_report),
    )
    expect check_paces(plan, "A,08:00,\n") == CommandResult { exit_code: 1, stdout }
  })
}

test "a long road doesn't invent a queue at a gate that carries the pace" with scenarios {
  with_tool(() => {
    accepted = CommandResult { stdout: long_road_paced_report }
    expect check_paces(samples.long_road_two_gates, "A,08:00,200\n") == accepted
    expect plan_for(edited(samples.long_road_two_gates, [set("paces", [100, 200])])) == accepted
  })
}

test "a stream stays even past junctions, a court and a prayer, or on a thin road" with scenarios {
  with_tool(() => {
    (plan, rows, stdout) = each(
      (samples.merge_and_fork, "A,08:00,150\nB,08:00,110\n", merge_and_fork_report),
      (samples.court_and_ramp, "A,08:00,130\n", court_and_ramp_report),
      (samples.thin_road, "A,08:00,\nB,08:05,\n", thin_road_report),
    )
    expect check_paces(plan, rows) == CommandResult { stdout }
  })
}

test "plan places a group that only fits once a later one has its time" with scenarios {
  with_tool(() => {
    expect plan_for(samples.shared_bridge) == CommandResult { stdout: placed_in_a_round_report }
  })
}

test "what plan says of an unplaced group is true with the others as printed" with scenarios {
  with_tool(() => {
    plan = edited(samples.shared_bridge, [
      set("paces", [100]),
      no_groups,
      new_group("C", 3100, "RB", "08:00", "08:02"),
      new_group("A", 500, "RA", "08:00", "08:02"),
      new_group("B", 500, "RB", "08:00", "08:02"),
    ])
    expect plan_for(plan) == CommandResult { exit_code: 1, stdout: left_out_of_every_round_report }
  })
}

test "plan holds a group in the shade until a hot prayer is over" with scenarios {
  with_tool(() => {
    expect plan_for(samples.hot_road) == CommandResult { stdout: held_report }
    expect read_file("times.csv") == "group,release\nA,12:40\n"
  })
}

test "plan doesn't hold a group that isn't caught, or that gathers without shade" with scenarios {
  with_tool(() => {
    expect plan_for(samples.not_held) == CommandResult { stdout: not_held_report }
  })
}

test "plan holds groups in the order of their release, and moves nobody else" with scenarios {
  with_tool(() => {
    expect plan_for(samples.held_in_turn) == CommandResult { stdout: held_in_turn_report }
  })
}

test "a group keeps its time if holding it would overfill its camp" with scenarios {
  with_tool(() => {
    expect plan_for(samples.no_room_to_hold) == CommandResult { stdout: no_room_to_hold_report }
  })
}

test "a group is held longer if it would be caught again" with scenarios {
  with_tool(() => {
    expect plan_for(samples.two_hot_prayers) == CommandResult { stdout: two_hot_prayers_report }
  })
}

test "a held group keeps its pace, and being caught isn't a finding" with scenarios {
  with_tool(() => {
    expect plan_for(samples.held_at_a_pace) == CommandResult { stdout: held_at_a_pace_report }
    expect read_file("times.csv") == "group,release,pace\nA,12:40,100\n"

    write_file("early.csv", "group,release,pace\nA,12:12,100\n")
    expect run_command("compare plan.json early.csv times.csv")
      == CommandResult { stdout: held_comparison }

    write_file("cool.json", edited(samples.held_at_a_pace, [remove("prayers.Dhuhr.hot")]))
    expect run_command("check plan.json early.csv") == run_command("plan cool.json")
  })
}

test "a `hot` that isn't true or false is an error that names it" with scenarios {
  with_tool(() => {
    result = plan_for(edited(samples.hot_road, [set("prayers.Dhuhr.hot", "yes")]))
    expect result.exit_code == 2 and result.stdout == "" and result.stderr.contains("hot")
  })
}

test "--save never replaces the plan, or leaves half a file" with scenarios {
  with_tool(() => {
    expect run_command("plan merge.json --save ./merge.json")
      == CommandResult { exit_code: 2, stderr: "pilgrim: --save would overwrite the plan\n" }
    check_all_or_nothing("plan merge.json --save together.csv")
  })
}

test "compare gives each schedule a row, and succeeds if any is acceptable" with scenarios {
  with_tool(() => {
    write_file("half.csv", "group,release\nAmal,08:00\n")
    expect run_command("compare gates.json together.csv in-turn.csv half.csv")
      == CommandResult { stdout: comparison }
    expect run_command("compare gates.json together.csv half.csv").exit_code == 1
    expect run_command("compare gates.json").exit_code == 2
  })
}

test "bad input is an error, with no verdict" with scenarios {
  with_tool(() => {
    write_file("stranger.csv", "group,release\nNoor,08:00\n")
    expect run_command("check merge.json stranger.csv") == CommandResult {
      exit_code: 2,
      stderr: "pilgrim: stranger.csv: group \"Noor\": it isn't in the plan\n",
    }

    expect run_command(each("check none.json in-turn.csv", "check merge.json none.json"))
      == CommandResult { exit_code: 2, stderr: "pilgrim: none.json: no such file or folder\n" }
    expect run_command("check in-turn.csv merge.json")
      is CommandResult { exit_code: 2, stdout: "", .. }
    expect run_command("check merge.json").exit_code == 2
  })
}
