import ./edits { Edit, new_prayer, plan_of, set }
import ./samples { merge, one_group, side_exit, two_gates }
import ./times { eight, review_at }

test "a schedule that's only safe while every exit is open isn't acceptable" {
  plan = plan_of(two_gates)
  expect review_at(plan, [eight, eight]).is_acceptable

  retested = review_at(plan, [eight, eight], [0, 1])
  expect not retested.is_acceptable
  expect retested.runs.map(run => run.faults.is_empty()) == [true, false, false]
  expect review_at(plan, [eight, eight + 4], [0, 1]).is_acceptable
}

// The lane is half as wide as `one_group`'s road.
const narrow_lane: List<Edit> = side_exit(length_m: 100, width_m: 1)

test "all of a group has to set off inside its window in each retest too" {
  retested = review_at(plan_of(one_group(148, "08:00", "08:00"), narrow_lane), [eight], [0, 1])
  expect not retested.is_acceptable
  expect retested.runs.map(run => run.faults) == [[], [:still_leaving(0)], []]
}

test "a prayer mustn't cut a group in two in a retest either" {
  plan = plan_of(one_group(148, "08:00", "09:00"), narrow_lane + [new_prayer("08:01", "08:10")])
  retested = review_at(plan, [eight], [0, 1])
  expect not retested.is_acceptable
  expect retested.runs.map(run => run.faults) == [[], [:cut_by_prayer(0)], []]
}

test "a group takes its first route whose exit is open" {
  runs = review_at(plan_of(two_gates), [eight, eight + 4], [0, 1]).runs
  expect runs.map(run => run.crowd.parties.map(party => party.route)) == [[0, 1], [2, 1], [0, 3]]
}

test "a group with no open route stays in its waiting area, where it still counts" {
  retested =
    review_at(plan_of(two_gates, [set("groups.Amal.routes", ["East"])]), [eight, eight], [0])
  expect not retested.is_acceptable and retested.runs[1].faults == [:stranded(0)]
  expect retested.runs[1].crowd.parties.map(party => party.out) == [0, 500]
  expect retested.runs[1].crowd.peaks[0].people == 600
}

test "a group with no open route has no other fault, even once its window has closed" {
  plan =
    plan_of(two_gates, [set("groups.Amal.routes", ["East"]), set("groups.Amal.latest", "08:02")])
  expect review_at(plan, [eight, eight + 10], [0]).runs[1].faults == [:stranded(0)]
}

test "each exit is retested, unless it's the only one" {
  expect plan_of(two_gates).usual_closures() == [0, 1] and plan_of(merge).usual_closures() == []
}
