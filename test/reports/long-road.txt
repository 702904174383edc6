Release times, with all exits open
Group  People  Window       Release  Delay  Route  All out   Spread  Unshaded wait
A         250  08:00-08:30  08:00    0 min  R      08:40    3.4 min   0.9 min each

Peak density, in people per m² (limit 3.00)
Place  All exits open
Camp   0.25 at 08:00
W1     4.73 at 08:39 OVER
Gate   1.75 at 08:39

Waiting without shade
                       All exits open
Everyone, added up     209 person-min
Worst group's average  0.9 min

All exits open: 250 of 250 people out.
  W1 is over the limit, with 4.73 per m² at 08:39.
Not retested with an exit closed, as there's only one.

NOT ACCEPTABLE
