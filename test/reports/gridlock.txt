Release times, with all exits open
Group  People  Window       Release  Delay  Route  All out    Spread  Unshaded wait
A         300  08:00-08:30  08:00    0 min  R      never    10.7 min  11.5 min each

Peak density, in people per m² (limit 5.00)
Place  All exits open
Camp   0.30 at 08:00
Road   5.39 at 08:01 OVER
Loop   5.23 at 08:01 OVER
Gate   0.17 at 08:01

Waiting without shade
                       All exits open
Everyone, added up     3,428 person-min
Worst group's average  11.5 min

All exits open: 4 of 300 people out.
  Road is over the limit, with 5.39 per m² at 08:01.
  Loop is over the limit, with 5.23 per m² at 08:01.
  A has 296 people stuck in gridlock.
Not retested with an exit closed, as there's only one.

NOT ACCEPTABLE
