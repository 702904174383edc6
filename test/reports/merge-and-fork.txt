Release times, with all exits open
Group  People  Window       Release     Pace  Delay  Route  All out   Spread  Unshaded wait
A         600  08:00-08:30  08:00    150/min  0 min  L      08:21    5.1 min   2.0 min each
B         400  08:00-08:30  08:00    110/min  0 min  R      08:22    5.1 min   1.8 min each

Peak density, in people per m² (limit 3.00)
Place      All exits open
East       0.60 at 08:00
West       0.40 at 08:00
East road  0.75 at 08:00
West road  0.88 at 08:00
Main       0.59 at 08:09
Left       1.00 at 08:16
Right      1.12 at 08:18

Waiting without shade
                       All exits open
Everyone, added up     1,901 person-min
Worst group's average  2.0 min

All exits open: 1,000 of 1,000 people out.
Not retested with an exit closed, as there's only one.

ACCEPTABLE
