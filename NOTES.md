# Notes

## Open questions
- **Is it enough that rule 19 has an exception?** It was asked for with none, but the rule for exact loads, which is followed to the letter, doesn't give that. 60,000 people at 50 a minute, on a road 100 m by 2 m to a 0.68 m gate, show 0.38 per m² and pass, where fractions give 3.30. And 6,189 free people on a road 97,850 m by 2 m to a 0.91 m gate show 3.11, where fractions give 1.59. In both, the stream all but matches what the gate carries. Closing the gap would take another rule, such as a finding for a gate that runs so near its capacity.

## Rules that must always hold
1. Nobody is lost or counted twice, at a merge or anywhere else, and people are counted in whole numbers.
2. A group is released whole, at one time, or not at all, even if it has a pace.
3. Every group is released inside its permitted window, or listed as unplaced.
4. A schedule that goes over the density limit anywhere, even in a waiting area, for one step, or only with an exit closed, is never called acceptable.
5. A schedule that leaves anybody behind is never called acceptable.
6. Nobody is sent to a closed exit.
7. A cell that's too full to walk into is over any limit that a plan may set.
8. In an acceptable schedule, everyone in every group sets off inside its window, in every retest too.
9. In an acceptable schedule, no prayer in a group's own waiting area separates those who have set off from those who haven't.
10. No place is rehearsed with more ground than the plan gives it.
11. In any 60 seconds of any rehearsal, no more of a group set off than its pace.
12. Nobody sets off ahead of someone who was released earlier from the same waiting area onto the same walkway.
13. Listing paces never makes `plan` place fewer people, or change a schedule that placed everyone.
14. Holding a group for a hot prayer never turns an acceptable schedule into one that isn't.
15. Holding never makes a release earlier, changes a pace, or moves a group that gathers without shade.
16. However a road is drawn, each of its cells is one step long.
17. When `plan` says that no time works for a group, none does, free or at any listed pace, with the others as printed.
18. Going faster changes no answer: `plan` only skips a try that is sure to fail.
19. On a level road at least 2 m wide, however long, a lone group's peak is within 1 per m² of the same calculation with fractions of people, unless its stream all but matches what a gate carries.
20. `plan` takes under a minute for 40 groups that each need a pace.

## Other rules
- A density exactly at the limit is allowed. Densities and waits are printed rounded up.
- A waiting area's density is its average: its people over its whole area, even if they're all queueing at one way out.
- Speeds follow Weidmann's curve for ordinary pedestrians.
- The density limit is at most 5 per m². The modelled crowd stops at 5.4, so a higher limit would pass even a jammed walkway.
- A walkway's cell carries over up to 0.999 of a person that it could have sent, starting from a half. Its remainder is that, less a half. A waiting area's remainder is 0, and so is an empty cell's.
- A cell's exact load is its people, minus its own remainder, plus the remainder of each cell that sent it somebody in the last step, all as that step left them. A sender counts once for each cell that it sent to, even across a junction. A cell that loops back to itself is its own sender.
- What a walkway's cell may send goes by its exact load, and so do its speed and whether it sends a full stream. That density is rounded down to a hundredth, and the rate to a thousandth of a person. What it takes in, its room, waiting, and every density that's printed or judged go by whole people.
- A cell takes the most whole people that fit at 5.4 per m². Under 2.5 m² that can be 5 per m² or less, which would let a jam pass. Such a cell takes one more person, so it can show up to 6 per m².
- Crossing a waiting area takes a single step, so a long plaza is better drawn as a wide walkway.
- A group stands in its waiting area from when it gathers, whether or not it fits. After its release it files out as fast as the walkway and its pace allow, even once its window has closed. Those yet to go count there, and are waiting.
- A free group fills its walkway to about 1.7 per m², so with a lower limit a large group needs a pace.
- In the k-th 3-second step from its release, at most ⌈pace × k / 20⌉ − ⌈pace × (k − 1) / 20⌉ of a group may set off. Turns that go unused, for a full way, a prayer or the group ahead, are lost.
- Of groups that gathered in one waiting area and leave by one walkway, the one that's released later, or in the same minute and later in the plan, waits for the last of the one ahead. It may follow in that same step. If that's after its minute, it "can't set off on time, as the way is full", however thin the stream ahead is.
- A pace doesn't hold people who take another walkway, or are only passing through, even if they're of the same group.
- An unplaced group is taken to be kept out of the waiting areas. It's left out of the figures, and fails the schedule.
- Both ends of a window are permitted. A group isn't released while its waiting area is at prayer, and a steward's time that's in a prayer or outside the window makes the group unplaced.
- Of those who reach a merge in the same step, an unbroken stream can keep going first, so two equal roads may get shares that differ by a few percent.
- People can still walk into a place that's at prayer, if they aren't at prayer themselves.
- A prayer cuts a group in two only if it begins where the group gathered, while some have yet to set off for the first time. One that's met further on just stops people, and only `max_spread_minutes` limits the gap.
- A group's findings are each given once, in this order: it can't set off on time, is still leaving, is cut in two, is too spread out, is in gridlock.
- Waiting is time spent in a waiting area, at prayer, blocked by people ahead, or not advancing in a crowd of over 2 per m². A place has no shade unless the plan says so.
- Each exit is closed in turn, for the whole rehearsal, and a schedule has to pass every retest.
- A plan with only one exit isn't retested unless `--close` names it, and the report says so.
- A group with no route to an open exit stays in its waiting area until that retest ends, and its waiting is counted only that far. The retest fails, with no other finding for that group. `plan` still gives it a time.
- `plan` takes groups in the order that their windows open, and gives each its first workable minute. If any is left out, it tries the order that the windows close, and keeps whichever places more people.
- It then goes through the groups that are left out, in the plan's order, and gives each its first workable minute with the others as they then stand. It repeats that until a round places nobody. It never moves a placed group to make room.
- If a group is still left out and the plan lists paces, `plan` searches afresh in both orders. At each minute it tries the group free, and then at each pace from fastest to slowest. It keeps this second answer unless, before any round, that places fewer people than the first did after its rounds. Whichever is kept then gets rounds with the paces.
- Where no time works for a group, its finding is for its first permitted minute, with the others as printed. If the plan lists paces it has two: free, and then at the slowest pace.
- A hot prayer is on from the first step of its start until its end. So it catches someone who walks into its place while it's on, but not someone who gets out just as it starts, or walks in just as it ends.
- A minute won't do for a held group if it's outside the group's window, if its waiting area is at prayer, or if the schedule would then have any finding. That includes a group that's still leaving or in gridlock.
- Only the held group has to escape being caught. If its move gets another group caught, that one is held only if its turn is still to come.
- Once the last release time has come, if nobody anywhere moves for ten minutes outside a prayer, the rehearsal ends in gridlock. Anyone who hasn't set off by then has missed their window, however long it is.
- A slope slows people equally up and down.
- A schedule's row after the header is skipped if its cells, however many, hold only spaces, tabs or nothing. A time with no group is refused.
- A schedule's pace is written in plain digits, so `1,200`, `200/min` and `free` are refused, even for a group with no time.
- Spaces and tabs around a heading don't count, but a line break or a no-break space does.
- The report and the saved times have a column for paces only if a placed group has one.
- An overnight plan's prayers are compared with the earliest gathering of any group, and not that of the first one listed. A prayer that ends after that is taken as written, even if the steward meant it for the next day.
- A plan's `paces` may be empty, but may not list a pace twice.
- A plan is refused if it has an unknown field, no groups, a measure with more than two decimal places, or a number outside these ranges: widths of 0.5 to 1,000 m, lengths of 4.02 m to 100 km, areas of 1 to 10,000,000 m², slopes up to 25%, groups of 1 to 10,000,000, a spread of 1 to 6,000 minutes, and times up to 99:59.
