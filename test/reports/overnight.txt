Release times, with all exits open
Group  People  Window       Release    Delay  Route  All out    Spread  Unshaded wait
A       2,000  23:30-30:00  28:58    328 min  R      29:24    25.3 min   6.7 min each

Peak density, in people per m² (limit 4.00)
Place  All exits open
Camp   1.00 at 20:19
Road   1.70 at 29:22

Waiting without shade
                       All exits open
Everyone, added up     13,240 person-min
Worst group's average  6.7 min

All exits open: 2,000 of 2,000 people out.
  A is cut in two by a prayer in its waiting area.
Not retested with an exit closed, as there's only one.

NOT ACCEPTABLE
