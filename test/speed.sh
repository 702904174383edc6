#!/bin/sh
# `plan` has a minute for 40 groups that each need a pace, with 16-hour windows on a 2 km road.
set -eu

# Prints its arguments with commas between them.
join() (IFS=,; echo "$*")

# Plans the day into times.csv. Each group has $1 fewer people than the last, and $2 has any prayers.
plan_day() (
  set -f
  groups=''
  for g in $(seq 0 39); do
    size=$((2000 - $1 * g))
    groups="$groups"' {"name":"G'$g'","size":'$size',"routes":["N","S"],"earliest":"06:00","latest":"22:00"}'
  done

  cat > day.json <<END
{"density_limit":3, "paces":[100,200,500], "waiting_areas":[{"name":"Camp","area_m2":100000}],
 "junctions":["J"], "exits":["North","South"],
 "walkways":[{"name":"Road","from":"Camp","to":"J","length_m":2000,"width_m":8},
  {"name":"Wide gate","from":"J","to":"North","length_m":5,"width_m":8},
  {"name":"Narrow gate","from":"J","to":"South","length_m":5,"width_m":3}],
 "routes":[{"name":"N","walkways":["Road","Wide gate"]},{"name":"S","walkways":["Road","Narrow gate"]}],
 "groups":[$(join $groups)], "prayers":[$2]}
END

  # This is a minute on four cores. It's processor time, as other scripts run beside this one.
  ulimit -t 240
  "$PROGRAM" plan day.json --save times.csv > planned
)

plan_day 0 ''
grep -qx 'G0,06:00,200' times.csv
grep -qx 'G39,12:28,200' times.csv

# No two groups are alike, and the day has its five prayers.
plan_day 5 '{"name":"Fajr","start":"05:20","end":"05:40"},
 {"name":"Dhuhr","start":"12:20","end":"12:40"}, {"name":"Asr","start":"15:40","end":"16:00"},
 {"name":"Maghrib","start":"18:10","end":"18:25"}, {"name":"Isha","start":"19:40","end":"20:05"}'
"$PROGRAM" check day.json times.csv | diff - planned
