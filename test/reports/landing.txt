Release times, with all exits open
Group  People  Window       Release  Delay  Route  All out   Spread  Unshaded wait
A         200  12:20-13:00  12:20    0 min  R      12:41    0.3 min  20.0 min each

Peak density, in people per m² (limit 3.00)
Place    All exits open
Camp     0.04 at 12:20
Landing  2.49 at 12:20
Road     1.07 at 12:40

Waiting without shade
                       All exits open
Everyone, added up     3,997 person-min
Worst group's average  20.0 min

All exits open: 200 of 200 people out.
Not retested with an exit closed, as there's only one.

ACCEPTABLE
