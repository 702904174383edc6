Release times, with all exits open
Group  People  Window       Release     Pace  Delay  Route  All out    Spread  Unshaded wait
A       2,000  08:00-08:30  08:00    200/min  0 min  N      08:34    10.0 min   5.0 min each

Peak density, in people per m² (limit 3.00)
Place        All exits open  North closed   South closed
Camp         1.00 at 08:00   1.00 at 08:00  1.00 at 08:00
Road         0.50 at 08:19   0.50 at 08:19  0.50 at 08:19
Wide gate    0.47 at 08:34   empty          0.47 at 08:34
Narrow gate  empty           1.25 at 08:34  empty

Waiting without shade
                       All exits open    North closed      South closed
Everyone, added up     9,950 person-min  9,951 person-min  9,950 person-min
Worst group's average  5.0 min           5.0 min           5.0 min

All exits open: 2,000 of 2,000 people out.
North closed: 2,000 of 2,000 people out.
South closed: 2,000 of 2,000 people out.

ACCEPTABLE
