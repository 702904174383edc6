#!/bin/sh
# Checks a lone group's peak on the longest road that a plan may have.
set -eu

# 2,000 people walk a road of width $1 to a gate of width $2, at the pace $3. The road's peak has to
# be within 1 per m² of $4, which is what `Walk.peak_in_fractions` gives (src/fractions.tests).
expect_peak_near() {
  cat > road.json <<END
{"density_limit":3, "waiting_areas":[{"name":"Camp","area_m2":2000}], "junctions":["J"], "exits":["Out"],
 "walkways":[{"name":"Road","from":"Camp","to":"J","length_m":100000,"width_m":$1},
  {"name":"Gate","from":"J","to":"Out","length_m":5,"width_m":$2}],
 "routes":[{"name":"R","walkways":["Road","Gate"]}],
 "groups":[{"name":"A","size":2000,"routes":["R"],"earliest":"08:00","latest":"08:30"}]}
END
  printf 'group,release,pace\nA,08:00,%s\n' "$3" > times.csv
  peak=$("$PROGRAM" check road.json times.csv | awk '$1 == "Road" && $3 == "at" { print $2 }')
  awk "BEGIN { exit !($4 - 1 <= $peak && $peak <= $4 + 1) }" || { echo "$peak isn't near $4"; exit 1; }
}

expect_peak_near 4 1 '' 4.75
expect_peak_near 8 3 200 0.31
