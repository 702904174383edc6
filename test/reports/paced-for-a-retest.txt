Release times, with all exits open
Group  People  Window       Release     Pace  Delay  Route  All out   Spread  Unshaded wait
A         700  08:00-08:30  08:00    200/min  0 min  N      08:04    3.5 min   1.8 min each
B         100  08:00-08:30  08:03       free  3 min  N      08:05    0.4 min   3.6 min each

Peak density, in people per m² (limit 3.00)
Place        All exits open  North closed   South closed
Camp         0.40 at 08:00   0.40 at 08:00  0.40 at 08:00
Road         1.19 at 08:03   1.34 at 08:04  1.19 at 08:03
Wide gate    0.56 at 08:04   empty          0.56 at 08:04
Narrow gate  empty           1.41 at 08:04  empty

Waiting without shade
                       All exits open    North closed      South closed
Everyone, added up     1,561 person-min  1,568 person-min  1,561 person-min
Worst group's average  3.6 min           3.6 min           3.6 min

All exits open: 800 of 800 people out.
North closed: 800 of 800 people out.
South closed: 800 of 800 people out.

ACCEPTABLE
