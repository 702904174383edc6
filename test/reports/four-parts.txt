Release times, with all exits open
Group  People  Window       Release  Delay  Route  All out   Spread  Unshaded wait
A         200  08:00-08:30  08:00    0 min  R      08:02    1.4 min   0.6 min each

Peak density, in people per m² (limit 3.00)
Place  All exits open
Camp   0.20 at 08:00
W1     1.41 at 08:00
W2     1.04 at 08:00
W3     0.96 at 08:00
W4     4.19 at 08:01 OVER
Gate   1.62 at 08:02

Waiting without shade
                       All exits open
Everyone, added up     104 person-min
Worst group's average  0.6 min

All exits open: 200 of 200 people out.
  W4 is over the limit, with 4.19 per m² at 08:01.
Not retested with an exit closed, as there's only one.

NOT ACCEPTABLE
