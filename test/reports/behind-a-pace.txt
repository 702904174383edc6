Release times, with all exits open
Group  People  Window       Release    Pace  Delay  Route  All out   Spread  Unshaded wait
A         130  08:00-08:30  08:00    60/min  0 min  R      08:03    2.2 min   1.1 min each
B          80  08:00-08:30  08:01      free  1 min  R      08:03    0.5 min   2.3 min each
C          80  08:00-08:30  08:01      free  1 min  L      08:03    0.9 min   1.3 min each
D          80  08:00-08:30  08:00      free  0 min  U      08:02    0.7 min   0.3 min each

Peak density, in people per m² (limit 3.00)
Place  All exits open
Camp   0.15 at 08:00
Upper  0.16 at 08:00
Road   1.31 at 08:02
Lane   1.50 at 08:01
Path   1.50 at 08:00

Waiting without shade
                       All exits open
Everyone, added up     438 person-min
Worst group's average  2.3 min

All exits open: 370 of 370 people out.
  B can't set off on time, as the way is full.
Not retested with an exit closed, as there's only one.

NOT ACCEPTABLE
