Release times, with all exits open
Group  People  Window       Release   Delay  Route       All out   Spread  Unshaded wait
Amal    1,500  08:00-08:30  08:01     1 min  Cross west  08:10    7.7 min   6.4 min each
Badr      500  08:00-08:30  unplaced

Unplaced groups (left out of the figures, so keep them out of the waiting areas)
Badr: the schedule gives it no time.

Peak density, in people per m² (limit 3.00)
Place      All exits open  East gate closed  West gate closed
East camp  3.00 at 07:58   3.00 at 07:58     3.00 at 07:58
West camp  empty           empty             empty
East road  1.75 at 08:05   1.75 at 08:05     empty
West road  empty           empty             empty
East ramp  empty           empty             empty
West ramp  1.50 at 08:08   1.50 at 08:08     empty
Eastward   empty           empty             empty
Westward   1.58 at 08:08   1.58 at 08:08     empty

Waiting without shade
                       All exits open    East gate closed  West gate closed
Everyone, added up     9,561 person-min  9,561 person-min  4,500 person-min
Worst group's average  6.4 min           6.4 min           3.0 min

All exits open: 1,500 of 2,000 people out.
East gate closed: 1,500 of 2,000 people out.
West gate closed: 0 of 2,000 people out.
  Amal has no route to an open exit.

NOT ACCEPTABLE
