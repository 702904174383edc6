Release times, with all exits open
Group  People  Window       Release   Delay  Route  All out  Spread  Unshaded wait
A       1,000  08:00-08:03  unplaced

Unplaced groups (left out of the figures, so keep them out of the waiting areas)
A: no time in its window works. With a release at 08:00, Road is over the limit, with 4.08 per m² at 08:02. At 200/min, A is still leaving its waiting area when its window closes.

Peak density, in people per m² (limit 3.00)
Place  All exits open
Camp   empty
Road   empty
Gate   empty

Waiting without shade
                       All exits open
Everyone, added up     0 person-min
Worst group's average  0.0 min

All exits open: 0 of 1,000 people out.
Not retested with an exit closed, as there's only one.

NOT ACCEPTABLE
