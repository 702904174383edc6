# Reviews

## 2027-01-08, at f6515a5
Two bugs. Neither makes an unsafe schedule pass.

### Bug 1: `plan` says that no time works for a group when its first minute does

    {"density_limit": 3, "junctions": ["Fork"], "exits": ["Out"],
     "waiting_areas": [{"name": "East", "area_m2": 1000}, {"name": "West", "area_m2": 1000},
       {"name": "Court", "area_m2": 1000}],
     "walkways": [
       {"name": "E", "from": "East", "to": "Court", "length_m": 100, "width_m": 4},
       {"name": "W", "from": "West", "to": "Court", "length_m": 100, "width_m": 4},
       {"name": "Bridge", "from": "Court", "to": "Fork", "length_m": 100, "width_m": 4},
       {"name": "Gate", "from": "Fork", "to": "Out", "length_m": 10, "width_m": 2.5},
       {"name": "Road", "from": "Fork", "to": "Out", "length_m": 100, "width_m": 4}],
     "routes": [{"name": "RA", "walkways": ["E", "Bridge", "Gate"]},
       {"name": "RB", "walkways": ["W", "Bridge", "Road"]}],
     "groups": [
       {"name": "A", "size": 500, "routes": ["RA"], "earliest": "08:00", "latest": "08:30"},
       {"name": "B", "size": 500, "routes": ["RB"], "earliest": "08:00", "latest": "08:30"}]}

**Right answer:** both groups placed. `check` calls `A,08:00` with `B,08:00` ACCEPTABLE, with Bridge at 1.69 per m². The search may miss a schedule in which other groups have to move, but NOTES.md says that "no time in its window works" means "with the other groups' times and paces as they are".

**What it did:** `plan` released B at 08:00, left A unplaced and exited with 1. It said "A: no time in its window works. With a release at 08:00, Bridge is over the limit, with 3.61 per m² at 08:04." With B listed first, it places both at 08:00. One of the random plans below, with paces, also had an unplaced group that `check` could fit in.

### Bug 2: holding takes minutes on a long route with two hot prayers
Take examples/shade.json and make Road 14,000 m, about the walk from Mina to Arafat. Add a hot prayer from 15:20 to 15:40, and have 40 groups of 250, each with the window 11:00 to 18:00.

**Right answer:** the same times, in well under a minute. README.md gives the cost as "a short trial of each minute" and "about one `check` for each group that it holds", and its example takes two to three times as long. Here `plan` takes 12 s without `hot`, and `check` takes 0.5 s.

**What it did:** it took 223 s on four cores, which is 18 times as long, or ten `check`s for each group. Twenty groups took 104 s against 5 s. README.md also says that a lone group that no minute suits takes "a second or two, even with a window of 87 hours". On this road it took 4 s with a window of four hours, 11:00 to 15:00.

### For the owner to decide
Each of these was seen. None breaks a written rule, but each could hurt a user. Those that name no other plan start from examples/shade.json.

1. **Should a column headed `Pace` be refused?** It's ignored without a word, which can turn the verdict. With 1,000 in A, the row `A,12:15,100` is ACCEPTABLE under `group,release,Pace`. Under `pace`, A is cut in two by the prayer.
2. **Should a hold be allowed to get another group caught?** Let Road be 400 m, and end in an open court of 2,000 m² with a gate 10 m by 2 m. B, of 1,000, comes from an unshaded camp at 12:45 by a lane 50 m by 6 m, and a second hot prayer runs from 12:53 to 13:13. Before A is held, B is out at 12:52. Afterwards its tail stands in the sun until 13:13.
3. **Should a hold be allowed to lengthen the wait in the sun?** Add a prayer from 12:45 to 13:30 that isn't marked hot. A is held, and its unshaded wait rises from 20 minutes to 45.
4. **Should the report say who is still caught?** With A's window ending at 12:39, it stands in the sun for 20 minutes, and only the figures show it. The same goes for a group that's caught only when an exit is closed, which isn't held although it could be.
5. **Should one failing group stop all holding?** Add a second exit that A has no route to. The retest fails, so nobody is held, and the times that are shown leave A on the road for the prayer.
6. **Should a queue at a waiting area's way out count as crowding?** 3,000 people who come by a 10 m road into a 2,000 m² plaza with a 1 m gate queue there for 40 minutes. The plaza shows 1.33 per m², and passes.
7. **Should streams that cross at a junction hinder each other?** Two groups of 3,000, each with its own 4 m road in and out, go through one junction at the same time at full flow. That passes a limit of 2.
8. **Should a prayer on the road be allowed to split a group?** With the prayer not hot and no `max_spread_minutes`, 1,000 released at 12:08 get out in two parts, 20 minutes apart, and pass.
9. **Should `plan` search harder?** Two roads merge into a third, all 100 m by 3 m, with a limit of 3. A, of 2,000, may leave from 08:00. B and C, of 800 each, share the other camp, of 300 m², from 08:01 and 08:06. All windows end at 09:00. `plan` leaves C out, but A at 08:15, B at 08:01 and C at 08:06 is acceptable.

### What else was tried, with no bug found
- 9,826 random plans with merges, loops, slopes, paces, overlapping prayers and times past midnight. None panicked. On the 5,576 acceptable ones, `check` of the saved times printed the same report. Their "All out" times, and the holds in the 512 that had any, matched a separate rehearsal in Python that followed the ticket's rule minute by minute.
- Schedules with a byte order mark, CR and CRLF, blank and ragged rows, repeated columns, quoted line breaks, odd times and UTF-16, and one joined to itself.
- Plans with odd numbers, a repeated field, and `hot` as null, a number, a list or text. Names in Arabic, Persian and Chinese, or with commas and quotes, through `--save` and back.
- `--save` onto the plan by a soft and a hard link, through a link, to standard output and into a missing folder. Files read from pipes, and `--close` repeated or naming the only exit.
