import ./edits { new_prayer, plan_of }
import ./samples { merge, two_gates }
import ./times { free_at, paced_at }

test "each fault is put into words, with the right group's name" {
  plan = plan_of(merge)
  expect describe(plan, :held_back(1)) == "Badr can't set off on time, as the way is full"
  expect describe(plan, :still_leaving(1))
    == "Badr is still leaving its waiting area when its window closes"
  expect describe(plan, :cut_by_prayer(1)) == "Badr is cut in two by a prayer in its waiting area"
  expect describe(plan, :spread_out(1)) == "Badr is more spread out than the plan allows"
  expect describe(plan, :stranded(1)) == "Badr has no route to an open exit"
  expect describe(plan, :gridlocked(0, 1)) == "Amal has 1 person stuck in gridlock"
}

test "an unplaced group is told what was in its way" {
  plan = plan_of(merge, [new_prayer("08:10", "08:20")])
  badr = plan.groups[1]
  expect why_unplaced(plan, badr, :during_prayer(495, 0)) == "08:15 is during Dhuhr"
  expect why_unplaced(plan, badr, :window_in_prayer) == "its whole window is during prayer"

  obstacle = Obstacle { release: free_at(481), closed: none, fault: :spread_out(0) }
  expect why_unplaced(plan, badr, :no_safe_time(obstacle, none))
    == "no time in its window works. With a release at 08:01, "
      + "Amal is more spread out than the plan allows"
}

test "what stopped the slowest pace follows, with its own retest" {
  plan = plan_of(two_gates)
  first = Obstacle { release: free_at(481), closed: 1, fault: :spread_out(0) }
  slowest = Obstacle { release: paced_at(481, 1200), closed: 0, fault: :held_back(1) }
  expect why_unplaced(plan, plan.groups[1], :no_safe_time(first, slowest))
    == "no time in its window works. With a release at 08:01 and West gate closed, "
      + "Amal is more spread out than the plan allows. "
      + "At 1,200/min and East gate closed, Badr can't set off on time, as the way is full"
}

test "a wait of one tick isn't shown as none" {
  expect minutes(1) == "0.1 min" and person_minutes(1) == "1 person-min"
}
