# Reviews

## 2027-01-08, at f6515a5
Two bugs. Neither makes an unsafe schedule pass.

### Bug 1: `plan` says that no time works for a group when its first minute does

    {"density_limit": 3, "junctions": ["Fork"], "exits": ["Out"],
     "waiting_areas": [{"name": "East", "area_m2": 1000}, {"name": "West", "area_m2": 1000},
       {"name": "Court", "area_m2": 1000}],
     "walkways": [
       {"name": "E", "from": "East", "to": "Court", "length_m": 100, "width_m": 4},
       {"name": "W", "from": "West", "to": "Court", "length_m": 100, "width_m": 4},
       {"name": "Bridge", "from": "Court", "to": "Fork", "length_m": 100, "width_m": 4},
       {"name": "Gate", "from": "Fork", "to": "Out", "length_m": 10, "width_m": 2.5},
       {"name": "Road", "from": "Fork", "to": "Out", "length_m": 100, "width_m": 4}],
     "routes": [{"name": "RA", "walkways": ["E", "Bridge", "Gate"]},
       {"name": "RB", "walkways": ["W", "Bridge", "Road"]}],
     "groups": [
       {"name": "A", "size": 500, "routes": ["RA"], "earliest": "08:00", "latest": "08:30"},
       {"name": "B", "size": 500, "routes": ["RB"], "earliest": "08:00", "latest": "08:30"}]}

**Right answer:** both groups placed. `check` calls `A,08:00` with `B,08:00` ACCEPTABLE, with Bridge at 1.69 per m². The search may miss a schedule in which other groups have to move, but NOTES.md says that "no time in its window works" means "with the other groups' times and paces as they are".

**What it did:** `plan` released B at 08:00, left A unplaced and exited with 1. It said "A: no time in its window works. With a release at 08:00, Bridge is over the limit, with 3.61 per m² at 08:04." With B listed first, it places both at 08:00. One of the random plans below, with paces, also had an unplaced group that `check` could fit in.

### Bug 2: holding takes minutes on a long route with two hot prayers
Take examples/shade.json and make Road 14,000 m, about the walk from Mina to Arafat. Add a hot prayer from 15:20 to 15:40, and have 40 groups of 250, each with the window 11:00 to 18:00.

**Right answer:** the same times, in well under a minute. README.md gives the cost as "a short trial of each minute" and "about one `check` for each group that it holds", and its example takes two to three times as long. Here `plan` takes 12 s without `hot`, and `check` takes 0.5 s.

**What it did:** it took 223 s on four cores, which is 18 times as long, or ten `check`s for each group. Twenty groups took 104 s against 5 s. README.md also says that a lone group that no minute suits takes "a second or two, even with a window of 87 hours". On this road it took 4 s with a window of four hours, 11:00 to 15:00.

### For the owner to decide
Each of these was seen. None breaks a written rule, but each could hurt a user. Those that name no other plan start from examples/shade.json.

1. **Should a column headed `Pace` be refused?** It's ignored without a word, which can turn the verdict. With 1,000 in A, the row `A,12:15,100` is ACCEPTABLE under `group,release,Pace`. Under `pace`, A is cut in two by the prayer.
2. **Should a hold be allowed to get another group caught?** Let Road be 400 m, and end in an open court of 2,000 m² with a gate 10 m by 2 m. B, of 1,000, comes from an unshaded camp at 12:45 by a lane 50 m by 6 m, and a second hot prayer runs from 12:53 to 13:13. Before A is held, B is out at 12:52. Afterwards its tail stands in the sun until 13:13.
3. **Should a hold be allowed to lengthen the wait in the sun?** Add a prayer from 12:45 to 13:30 that isn't marked hot. A is held, and its unshaded wait rises from 20 minutes to 45.
4. **Should the report say who is still caught?** With A's window ending at 12:39, it stands in the sun for 20 minutes, and only the figures show it. The same goes for a group that's caught only when an exit is closed, which isn't held although it could be.
5. **Should one failing group stop all holding?** Add a second exit that A has no route to. The retest fails, so nobody is held, and the times that are shown leave A on the road for the prayer.
6. **Should a queue at a waiting area's way out count as crowding?** 3,000 people who come by a 10 m road into a 2,000 m² plaza with a 1 m gate queue there for 40 minutes. The plaza shows 1.33 per m², and passes.
7. **Should streams that cross at a junction hinder each other?** Two groups of 3,000, each with its own 4 m road in and out, go through one junction at the same time at full flow. That passes a limit of 2.
8. **Should a prayer on the road be allowed to split a group?** With the prayer not hot and no `max_spread_minutes`, 1,000 released at 12:08 get out in two parts, 20 minutes apart, and pass.
9. **Should `plan` search harder?** Two roads merge into a third, all 100 m by 3 m, with a limit of 3. A, of 2,000, may leave from 08:00. B and C, of 800 each, share the other camp, of 300 m², from 08:01 and 08:06. All windows end at 09:00. `plan` leaves C out, but A at 08:15, B at 08:01 and C at 08:06 is acceptable.

### What else was tried, with no bug found
- 9,826 random plans with merges, loops, slopes, paces, overlapping prayers and times past midnight. None panicked. On the 5,576 acceptable ones, `check` of the saved times printed the same report. Their "All out" times, and the holds in the 512 that had any, matched a separate rehearsal in Python that followed the ticket's rule minute by minute.
- Schedules with a byte order mark, CR and CRLF, blank and ragged rows, repeated columns, quoted line breaks, odd times and UTF-16, and one joined to itself.
- Plans with odd numbers, a repeated field, and `hot` as null, a number, a list or text. Names in Arabic, Persian and Chinese, or with commas and quotes, through `--save` and back.
- `--save` onto the plan by a soft and a hard link, through a link, to standard output and into a missing folder. Files read from pipes, and `--close` repeated or naming the only exit.

## 2027-01-08, at 7c52e78
A second review of the same code, which looked where the first didn't: the crowd model, the search, `compare`, and day-long plans. Two more bugs, and the first lets an unsafe schedule pass. The numbers go on from those above, which are still open.

### Bug 3: a crowded road passes if it's drawn as several walkways

    {"density_limit": 3, "junctions": ["J1", "J2", "J3", "J4"], "exits": ["Out"],
     "waiting_areas": [{"name": "Camp", "area_m2": 1000}],
     "walkways": [
       {"name": "W1", "from": "Camp", "to": "J1", "length_m": 20, "width_m": 6},
       {"name": "W2", "from": "J1", "to": "J2", "length_m": 20, "width_m": 6},
       {"name": "W3", "from": "J2", "to": "J3", "length_m": 20, "width_m": 6},
       {"name": "W4", "from": "J3", "to": "J4", "length_m": 20, "width_m": 6},
       {"name": "Gate", "from": "J4", "to": "Out", "length_m": 5, "width_m": 2}],
     "routes": [{"name": "R", "walkways": ["W1", "W2", "W3", "W4", "Gate"]}],
     "groups": [{"name": "A", "size": 200, "routes": ["R"], "earliest": "08:00", "latest": "08:30"}]}

**Right answer:** NOT ACCEPTABLE. With the same road drawn as one walkway of 80 m, `check` of `A,08:00` shows 3.88 per m² before the gate. A separate calculation with Weidmann's curve, finer cells and fractions of people gives 4.1. A steward has to split a road wherever a lane joins it or its shade changes.

**What it did:** `plan` and `check` both show 2.87 per m², say ACCEPTABLE and exit with 0. With 250 people on 200 m, one walkway shows 4.34 and ten show 2.87, where the calculation gives 4.3. Splitting changes the spread too: 250 people on 800 m by 6 m, with no gate, get out over 1.5 minutes on one walkway, and 3.5 on forty. NOTES.md says that the front "can gain up to a step on each walkway", but nothing warns that the drawing can move a peak density by a third, or turn the verdict.

### Bug 4: `plan` takes three minutes for 40 groups that each need a pace
Take examples/paces.json, and make Road 2,000 m and Camp 100,000 m². Have 40 groups of 2,000, each with the routes N and S and the window 06:00 to 22:00.

**Right answer:** the same times, in well under a minute. This is the case that paces are for. README.md gives 20 seconds for 100 groups on routes of this length, and up to six times that with six paces. This plan has three, and `check` takes 1 s.

**What it did:** it placed everyone, in 186 s on four cores. Without `paces`, it took 171 s to say that no time works for any group, though each one piles up at the narrow gate even when it's alone.

### For the owner to decide
Each of these was seen. None breaks a written rule, but each could hurt a user.

10. **Should a prayer that's over before anyone gathers get a warning?** In examples/shade.json, give A 2,000 people and the window 23:30 to 30:00, and check `A,28:58`. With the prayer written as 05:00 to 05:20, it stops nobody, and the schedule is ACCEPTABLE. As 29:00 to 29:20, it cuts A in two. The same slip in a window is refused, with a hint.
11. **Should the report name the exits that `--close` left out?** Take `paces` out of examples/paces.json, and `plan --close South` ends in a plain ACCEPTABLE, though A can't get out safely with North closed. And `--close North --close South` closes them one at a time, so two exits can't be closed together.
12. **Should an unplaced group's finding give the real peak?** In examples/paces.json, take out `paces` and B, and make Road 50 m long and Narrow gate 1 m wide. `plan` says that at 08:00 with North closed, Road has "4.06 per m² at 08:01". `check` of that release gives 5.11 at 08:01. And where several places are over the limit, `plan` names only one, which may not be the worst: 1.61 in one random plan, while another place had 2.87.
13. **Should `--save` replace a steward's own schedule without a word?** An acceptable one, with an extra column of stewards' names, was replaced by one that left A unplaced. Only the plan's file is protected.
14. **Should a group with no open route show no wait?** In examples/paces.json, keep only A, with only the route N. With North closed, 700 people never leave an unshaded camp, and their wait is "0 person-min". The schedule does fail.
15. **Should a merge's shares depend on the drawing?** Two roads, 100 m by 4 m, each bring 3,000 people at 08:00 into a third, 50 m by 4 m. The groups wait 9.8 and 10.1 minutes. Draw either road as 92 m and then 8 m, and its group waits 8.3 and the other 11.6.
16. **Should README.md say what an early `gathers` costs?** Take bug 4's map with no paces, and 400 groups of 250 whose half-hour windows open every three minutes from 00:00. `plan` takes 14 s. If they all gather at 00:00, as people who sleep in a camp do, it takes 105 s for the same times.

### What else was tried, with no bug found
- 3,000 random plans with merges, ramps, paces, prayers, early gathering and up to three exits. In each, `plan` saved the same times and paces as NOTES.md's search done in Python, with a `check` for every try.
- On those plans, `compare` gave the same verdict, peak and wait as `check`. Each retest's peaks and waits matched those of a plan in which no group lists a route to that exit, and shade everywhere left no unshaded wait.
- Moving those plans to begin at 00:00 or end at 99:59 only moved the report's times. Shuffling their places, routes, prayers and paces, and listing each prayer twice, changed only the place that's named in gap 12.
- Long streams through roads and gates from 0.5 to 50 m wide, and up slopes to 25%. Flows were close to Weidmann's, and so were queue densities: within 0.1 per m² on roads of 2 m or more, and 0.3 higher at 1 m. In 360 merges of two equal roads, the groups' spreads were within about 6%.
- A plan that's cut short, a missing schedule among good ones, a CSV with spaces in its header, reordered columns or an unclosed quote, `--close` on both sides of the command, and `--save` onto a folder or onto a plan that's read from standard input.
