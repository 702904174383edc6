#!/bin/sh
# `plan` has a minute for 40 groups that each need a pace, with 16-hour windows on a 2 km road.
set -eu

# Prints its arguments with commas between them.
join() (IFS=,; echo "$*")

groups=''
for g in $(seq 0 39); do
  groups="$groups"' {"name":"G'$g'","size":2000,"routes":["N","S"],"earliest":"06:00","latest":"22:00"}'
done

set -f
cat > day.json <<END
{"density_limit":3, "paces":[100,200,500], "waiting_areas":[{"name":"Camp","area_m2":100000}],
 "junctions":["J"], "exits":["North","South"],
 "walkways":[{"name":"Road","from":"Camp","to":"J","length_m":2000,"width_m":8},
  {"name":"Wide gate","from":"J","to":"North","length_m":5,"width_m":8},
  {"name":"Narrow gate","from":"J","to":"South","length_m":5,"width_m":3}],
 "routes":[{"name":"N","walkways":["Road","Wide gate"]},{"name":"S","walkways":["Road","Narrow gate"]}],
 "groups":[$(join $groups)]}
END

timeout 60 "$PROGRAM" plan day.json --save times.csv > planned
grep -qx 'G0,06:00,100' times.csv
grep -qx 'G39,18:08,200' times.csv
