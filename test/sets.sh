#!/bin/sh
# Runs the built program, $PROGRAM, on a year of sets under one heading. SHOWS and CITIES set the size.
set -eu

shows=${SHOWS:-30000}
cities=${CITIES:-10}

# Each venue has three sets an hour apart. A seller has canceled the second,
# under the act's name alone.
awk -v shows="$shows" -v cities="$cities" 'BEGIN {
  print "title,venue,city,date,time" > "sets.csv"
  print "title,venue,city,date,time,status" > "seller.csv"
  for (i = 0; i < shows; i++) {
    bill = int(i / 3)
    night = int(bill / cities) % 324
    place = sprintf("Stage%d,Town %d,2027-%02d-%02d", bill / cities / 324, bill % cities,
      1 + int(night / 27), 1 + night % 27)
    printf "Summer Series: Hawks%d,%s,%dpm\n", i, place, 6 + i % 3 > "sets.csv"
    if (i % 3 == 1) printf "Hawks%d,%s,7:40pm,canceled\n", i, place > "seller.csv"
  }
}'
"$PROGRAM" --format json sets.csv seller.csv > sets.json
grep -qx "  \"shows\": $((shows - (shows + 1) / 3))," sets.json
