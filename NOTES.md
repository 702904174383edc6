# Notes

## Rules that must always hold
1. Nobody is lost or counted twice, at a merge or anywhere else, and people are counted in whole numbers.
2. A group is released whole, at one time inside its window, even if it has a pace. Otherwise it's listed as unplaced, and none of it is released.
3. A schedule is never called acceptable if it leaves anybody behind, or goes over the density limit anywhere, even in a waiting area, for one step, or only with an exit closed.
4. In an acceptable schedule, everyone sets off inside their group's window, and no prayer in its own waiting area separates those who have set off from those who haven't. That holds in every retest too.
5. Nobody is sent to a closed exit.
6. A cell that's too full to walk into is over any limit that a plan may set.
7. However a road is drawn, each of its cells is one step long, and no place is rehearsed with more ground than the plan gives it.
8. In any 60 seconds of any rehearsal, no more of a group set off than its pace.
9. Nobody sets off ahead of someone who was released earlier from the same waiting area onto the same walkway.
10. Listing paces never makes `plan` place fewer people, or change a schedule that placed everyone.
11. Holding a group for a hot prayer never turns an acceptable schedule into one that isn't, makes a release earlier, changes a pace, or moves a group that gathers without shade.
12. `plan` only skips a try that is sure to fail. So when it says that no time works for a group, none does, free or at any listed pace, with the others as printed.
13. On a level road at least 2 m wide, however long, a lone group's peak is within 1 per m² of the same calculation with fractions of people, unless its stream all but matches what a gate carries.
14. `plan` takes under a minute for 40 groups that each need a pace.

## Other rules

### Plans and schedules
- A plan is refused if it has an unknown field, no groups, a measure with more than two decimal places, or a number outside these ranges: widths of 0.5 to 1,000 m, lengths up to 100 km, areas of 1 to 10,000,000 m², slopes up to 25%, groups of 1 to 10,000,000, a spread of 1 to 6,000 minutes, and times up to 99:59. Its `paces` may be empty.
- A walkway under 4.02 m is refused whatever its slope, and even if no route uses it.
- If any window closes at 24:00 or later, a plan is refused for a prayer that ends at or before the earliest time that any group gathers. One that ends after that is taken as written, even if the steward meant it for the next day.
- Both ends of a window are permitted. A group isn't released while its waiting area is at prayer, and a steward's time that's in a prayer or outside the window makes the group unplaced.
- A schedule's row after the header is skipped if its cells, however many, hold only spaces, tabs or nothing. A time with no group is refused, and so is a pace that isn't in plain digits, such as `1,200`, `200/min` or `free`, even for a group with no time.
- A schedule's extra columns are ignored, but it's refused if a heading other than `pace` has those letters in any mix of capitals, as `Pace` and `Space` do. Spaces and tabs around a heading don't count, but a line break or a no-break space does.

### Setting off
- To set off is to leave, for the first time, the waiting area where the group gathered.
- A group stands in its waiting area from when it gathers, whether or not it fits. After its release it files out as fast as the walkway and its pace allow, even once its window has closed. Those yet to go still count there, and are waiting.
- A free group fills its walkway to about 1.7 per m², so with a lower limit a large group needs a pace.
- In the k-th 3-second step from its release, at most ⌈pace × k / 20⌉ − ⌈pace × (k − 1) / 20⌉ of a group may set off. Turns that go unused, for a full way, a prayer or the group ahead, are lost. A pace is the same in every retest, and only limits setting off.
- Groups that are released onto one walkway in the same minute go in the plan's order. Each waits for the last of the one ahead, and may follow in that same step. If that's after its minute, it "can't set off on time, as the way is full", however thin the stream ahead is. People who take another walkway, or are only passing through, aren't held, even if they're of the same group.

### Walking
- Each percent of slope, up or down, takes 2% off people's speed.
- A cell is 4.02 m long on the level, and on a ramp it's the slower step, rounded up to a centimetre. The length that's left over isn't rehearsed, so a walk can come out up to 3 seconds short for each walkway.
- Crossing a waiting area takes a single step, so a long plaza is better drawn as a wide walkway.
- At a merge, those who have waited longest go first. Of those who reach it in the same step, an unbroken stream can keep going first, so two equal roads may get shares that differ by a few percent.
- People can still walk into a place that's at prayer, if they aren't at prayer themselves.
- A cell takes the most whole people that fit at 5.4 per m². Under 2.5 m² that can be 5 per m² or less, which would let a jam pass. Such a cell takes one more person, so it can show up to 6 per m².
- A walkway's cell carries over up to 0.999 of a person that it could have sent, starting from a half. Its remainder is that, less a half. A waiting area's remainder is 0, and so is an empty cell's.
- A cell's exact load is its people, minus its own remainder, plus the remainder of each cell that sent it somebody in the last step, all as that step left them. A sender counts once for each cell that it sent to, even across a junction. A cell that loops back to itself is its own sender.
- The exact load decides only what a walkway's cell may send: its speed, and whether it sends a full stream. That density is rounded down to a hundredth, and the rate to a thousandth of a person. All else goes by whole people.
- Once the last release time has come, if nobody anywhere moves for ten minutes outside a prayer, the rehearsal ends in gridlock. Anyone who hasn't set off by then has missed their window, however long it is.

### The report
- A density exactly at the limit is allowed. Densities and waits are printed rounded up.
- Waiting is time spent in a waiting area, at prayer, blocked by people ahead, or not advancing in a crowd of over 2 per m².
- A group's findings are each given once, in this order: it can't set off on time, is still leaving, is cut in two, is too spread out, is in gridlock.
- An unplaced group is taken to be kept out of the waiting areas. Where no time works for it, its finding is for its first permitted minute. If the plan lists paces it has two: free, and then at the slowest pace.
- A retest's exit is closed for the whole rehearsal. A plan with only one exit isn't retested unless `--close` names it, and the report says so.
- A group with no route to an open exit stays in its waiting area until that retest ends, and its waiting is counted only that far. The retest fails, with no other finding for that group. `plan` still gives it a time.
- The report and the saved times have a column for paces only if a placed group has one.

### How `plan` chooses
- It takes groups in the order that their windows open. If any is left out, it tries the order that the windows close, and keeps whichever places more people.
- It then goes round the groups that are left out, in the plan's order, and gives each its first workable minute with the others as they then stand. It repeats that until a round places nobody, and never moves a placed group to make room.
- If a group is still left out and the plan lists paces, it searches afresh in both orders. At each minute it tries the group free, and then at each pace from fastest to slowest. It keeps this second answer unless, before any round, that places fewer people than the first did after its rounds. Whichever is kept then gets rounds with the paces.

### Holding for a hot prayer
- A group is caught if, with all exits open, any of it that has been released is in an unshaded place while a hot prayer is on there.
- A hot prayer is on from the first step of its start until its end. So it catches someone who walks into its place while it's on, but not someone who gets out just as it starts, or walks in just as it ends.
- Only `plan` holds groups, and only in an acceptable schedule. It takes each group once, in the order of those releases and then of the plan, and holds one that gathers in the shade and is caught with the times as they then stand.
- A held group gets the first minute that will do, from the end of the last prayer that caught it. A minute won't do if it's outside the group's window, if its waiting area is at prayer, if it would be caught again, or if the schedule would then have any finding. If none will do, it keeps its time.
- Nobody moves to make room for a held group, and the report doesn't mark it. A hold may lengthen a wait without shade.
- Only the held group has to escape being caught. If its move gets another group caught, that one is held only if its turn is still to come.
