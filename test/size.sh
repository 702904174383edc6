#!/bin/sh
# Runs large plans through the built program. To time another size, set GROUP_COUNT.
set -eu
count=${GROUP_COUNT:-40}

# Prints its arguments with commas between them.
join() (IFS=,; echo "$*")

# Groups of 250 leave eight camps, share 1.5 km of road, and fork to three exits.
areas='' routes='' groups=''
walkways='{"name":"Main","from":"A","to":"B","length_m":1500,"width_m":12}'
for e in 0 1 2; do
  walkways="$walkways"' {"name":"Ramp'$e'","from":"B","to":"Exit'$e'","length_m":200,"width_m":8,"slope_percent":5}'
done
for c in $(seq 0 7); do
  areas="$areas"' {"name":"Camp'$c'","area_m2":20000}'
  walkways="$walkways"' {"name":"Lane'$c'","from":"Camp'$c'","to":"A","length_m":'$((300 + 50 * c))',"width_m":5}'
  for e in 0 1 2; do
    routes="$routes"' {"name":"'$c-$e'","walkways":["Lane'$c'","Main","Ramp'$e'"]}'
  done
done
for g in $(seq 0 $((count - 1))); do
  choices='"'$((g % 8))-$((g % 3))'","'$((g % 8))-$(((g + 1) % 3))'"'
  groups="$groups"' {"name":"G'$g'","size":250,"routes":['$choices'],"earliest":"06:00","latest":"07:30"}'
done

set -f
cat > camps.json <<END
{"density_limit":3, "junctions":["A","B"], "exits":["Exit0","Exit1","Exit2"],
 "waiting_areas":[$(join $areas)], "walkways":[$(join $walkways)],
 "routes":[$(join $routes)], "groups":[$(join $groups)]}
END

"$PROGRAM" plan camps.json --save times.csv > planned
[ "$(grep -c ': \(.*\) of \1 people out' planned)" = 4 ]
"$PROGRAM" check camps.json times.csv | diff - planned
"$PROGRAM" compare camps.json times.csv times.csv > compared

# The same groups gather in the shade, and a hot prayer would catch about half of them on the road.
dhuhr='"prayers":[{"name":"Dhuhr","start":"06:30","end":"06:50","hot":true}]'
sed 's/"area_m2":20000/&,"shaded":true/g; s/"groups":/'"$dhuhr"', &/' camps.json > hot.json
"$PROGRAM" plan hot.json --save held.csv > planned
grep -q ',06:50$' held.csv
"$PROGRAM" check hot.json held.csv | diff - planned

# The largest group and area, through the widest walkway, and then one more at the latest time.
cat > largest.json <<END
{"density_limit":5, "waiting_areas":[{"name":"Plain","area_m2":10000000}], "exits":["Out"],
 "walkways":[{"name":"Road","from":"Plain","to":"Out","length_m":1000,"width_m":1000}],
 "routes":[{"name":"R","walkways":["Road"]}],
 "groups":[{"name":"All","size":10000000,"routes":["R"],"earliest":"97:43","latest":"99:59"},
  {"name":"Last","size":1,"routes":["R"],"earliest":"99:59","latest":"99:59"}]}
END
"$PROGRAM" plan largest.json > planned
grep -q '10,000,001 of 10,000,001 people out' planned

# The largest group needs one of six paces to get through a gate that's half as wide as its road.
cat > paced.json <<END
{"density_limit":3, "paces":[20,1000,30000,50000,70000,100000],
 "waiting_areas":[{"name":"Plain","area_m2":10000000}], "junctions":["J"], "exits":["Out"],
 "walkways":[{"name":"Road","from":"Plain","to":"J","length_m":20,"width_m":1000},
  {"name":"Gate","from":"J","to":"Out","length_m":5,"width_m":500}],
 "routes":[{"name":"R","walkways":["Road","Gate"]}],
 "groups":[{"name":"All","size":10000000,"routes":["R"],"earliest":"00:00","latest":"99:59"}]}
END
"$PROGRAM" plan paced.json --save times.csv > planned
grep -qx 'All,00:00,30000' times.csv
"$PROGRAM" check paced.json times.csv | diff - planned

# A prayer of nearly four days would catch the last of it, so it's held until that ends.
long='"prayers":[{"name":"Long","start":"05:33","end":"94:00","at":["Road","Gate"],"hot":true}]'
sed 's/"area_m2":10000000/&,"shaded":true/; s/"groups":/'"$long"', &/' paced.json > hot.json
"$PROGRAM" plan hot.json --save held.csv > planned
grep -qx 'All,94:00,30000' held.csv

# At the slowest pace it takes most of a year to leave.
printf 'group,release,pace\nAll,99:59,20\n' > slowest.csv
code=0
"$PROGRAM" check paced.json slowest.csv > checked || code=$?
[ "$code" = 1 ]
grep -q '10,000,000 of 10,000,000 people out' checked
grep -q 'All is still leaving' checked
