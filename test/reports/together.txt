Release times, with all exits open
Group  People  Window       Release  Delay  Route  All out   Spread  Unshaded wait
Amal      600  08:00-08:30  08:00    0 min  East   08:06    5.3 min   2.4 min each
Badr      500  08:00-08:30  08:00    0 min  West   08:06    4.9 min   2.1 min each

Peak density, in people per m² (limit 3.00)
Place      All exits open
East camp  1.20 at 08:00
West camp  1.00 at 08:00
East road  4.15 at 08:02 OVER
West road  4.23 at 08:02 OVER
Bridge     1.66 at 08:04

Waiting without shade
                       All exits open
Everyone, added up     2,459 person-min
Worst group's average  2.4 min

All exits open: 1,100 of 1,100 people out.
  East road is over the limit, with 4.15 per m² at 08:02.
  West road is over the limit, with 4.23 per m² at 08:02.
Not retested with an exit closed, as there's only one.

NOT ACCEPTABLE
