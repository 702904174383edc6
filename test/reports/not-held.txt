Release times, with all exits open
Group    People  Window       Release  Delay  Route  All out   Spread  Unshaded wait
Early       100  12:14-14:00  12:14    0 min  R      12:16    0.5 min   0.0 min each
Covered     100  12:18-14:00  12:18    0 min  T      12:43    0.5 min   0.0 min each
Open        100  12:18-14:00  12:18    0 min  FN     12:43    0.5 min  20.1 min each
Night       100  19:29-21:00  19:29    0 min  R      19:46    0.5 min  15.0 min each

Peak density, in people per m² (limit 4.00)
Place      All exits open  North closed   South closed
Camp       0.05 at 12:14   0.05 at 12:14  0.05 at 12:14
Field      0.05 at 12:18   0.05 at 12:18  0.05 at 12:18
Road       1.25 at 12:14   empty          1.25 at 12:14
Long road  empty           1.25 at 12:14  empty
Tunnel     1.25 at 12:18   1.25 at 12:18  empty
Track      1.25 at 12:18   empty          1.25 at 12:18
Path       empty           1.25 at 12:18  empty

Waiting without shade
                       All exits open    North closed      South closed
Everyone, added up     3,509 person-min  5,509 person-min  5,509 person-min
Worst group's average  20.1 min          20.1 min          20.1 min

All exits open: 400 of 400 people out.
North closed: 400 of 400 people out.
South closed: 400 of 400 people out.

ACCEPTABLE
