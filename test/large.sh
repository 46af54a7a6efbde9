#!/bin/sh
# Runs the built program, $PROGRAM, on a year of made-up feeds whose true count is known.
# SHOWS and CITIES set the size.
set -eu

shows=${SHOWS:-30000}
cities=${CITIES:-10}

# Each show gets its own act. The venue lists every show, the promoter every second one with a
# parking pass, and the support act every third. The promoter has moved every tenth by a day.
awk -v shows="$shows" -v cities="$cities" 'BEGIN {
  print "title,venue,city,date,time,genre,price" > "venues.csv"
  print "title,venue,city,date,time,price,new_date" > "promoter.csv"
  print "artist,venue,city,date" > "bands.csv"
  split("rock jazz folk pop metal", genres, " ")
  for (i = 0; i < shows; i++) {
    night = int(i / cities) % 324
    month = sprintf("2027-%02d", 1 + int(night / 27))
    date = sprintf("%s-%02d", month, 1 + night % 27)
    moved = i % 10 == 0 ? sprintf("%s-%02d", month, 2 + night % 27) : ""
    city = "Town " i % cities
    venue = "Stage" int(i / cities / 324)
    printf "The Hawks%d w/ Vega%d,The %s Theatre,%s,%s,8pm,%s,$%d\n",
      i, i, venue, city, date, genres[1 + i % 5], 10 + i % 60 > "venues.csv"
    if (i % 2 == 0) {
      printf "KUTX presents HAWKS%d - World Tour,%s,%s,%s,19:00,30 USD,%s\n",
        i, venue, city, date, moved > "promoter.csv"
      printf "Hawks%d Parking,%s,%s,%s,19:00,5 USD,\n", i, venue, city, date > "promoter.csv"
    }
    if (i % 3 == 0) printf "Vega%d,%s Theater,%s,%s\n", i, venue, city, date > "bands.csv"
  }
}'

"$PROGRAM" --format json venues.csv promoter.csv bands.csv > forward.json
"$PROGRAM" --format json bands.csv promoter.csv venues.csv > backward.json
cmp forward.json backward.json
grep -qx "  \"shows\": $shows," forward.json
grep -qx "  \"rescheduled_shows\": $(((shows + 9) / 10))," forward.json

# A reseller lists every seat of one show, and each row says that it has moved.
awk 'BEGIN {
  print "title,venue,city,date,time,price,original_date"
  for (i = 0; i < 20000; i++) printf "Muse,Moody Center,Austin,2027-03-05,8pm,%d,2027-01-05\n", 50 + i % 200
}' > seats.csv
"$PROGRAM" seats.csv > seats.txt
grep -q '^1 show in 1 city' seats.txt

# The venues give the doors too, and the promoter and the reseller have only the doors' time.
sed 's|,8pm,|,Doors 6pm / Show 8pm,|' venues.csv > with_doors.csv
sed 's|,19:00,|,18:00,|' promoter.csv > at_doors.csv
"$PROGRAM" --format json with_doors.csv at_doors.csv bands.csv > doors.json
grep -qx "  \"shows\": $shows," doors.json

sed 's|,8pm,|,Doors 6pm,|' seats.csv > seat_doors.csv
printf 'title,venue,city,date,time\nMuse,Moody Center,Austin,2027-03-05,8pm\n' > hall.csv
"$PROGRAM" seat_doors.csv hall.csv > seats.txt
grep -q '^1 show in 1 city' seats.txt

# A seller has 2,000 of the shows under another venue, act or city, or by an opener that nobody bills.
awk -F, 'BEGIN {
  print "title,venue,city,date,time" > "seller.csv"
  print "kind,name,for,city" > "fixes.csv"
}
NR > 1 && NR <= 4001 && NR % 2 == 1 {
  i = NR - 2; act = "Hawks" i; venue = $2; city = $3
  if (i % 8 == 1) { fix = "venue,Annex" i "," venue "," city; venue = "Annex" i }
  if (i % 8 == 3) { fix = "act,Falcons" i "," act ","; act = "Falcons" i }
  if (i % 8 == 5) { fix = "city,Suburb" i "," city ","; city = "Suburb" i }
  if (i % 8 == 7) { fix = "opener,Wren" i "," act ","; act = "Wren" i }
  print act "," venue "," city "," $4 ",8pm" > "seller.csv"
  print fix > "fixes.csv"
}' venues.csv
feeds="venues.csv promoter.csv bands.csv seller.csv"
"$PROGRAM" --format doubles $feeds > doubles.csv
test "$(wc -l < doubles.csv)" -eq "$(wc -l < fixes.csv)"
"$PROGRAM" --corrections fixes.csv --format doubles $feeds > doubles.csv
test "$(wc -l < doubles.csv)" -eq 1
"$PROGRAM" --corrections fixes.csv --format json $feeds > corrected.json
grep -qx "  \"shows\": $shows," corrected.json

# The seller has 2,000 shows at the Annex, and each has a row for its own city and night. Those that
# the promoter has moved are only found by that row.
awk -F, 'BEGIN {
  print "title,venue,city,date,time" > "seller.csv"
  print "kind,name,for,city,night" > "fixes.csv"
}
NR > 1 && !seen[$3, $4]++ && ++count <= 2000 {
  i = NR - 2
  print "Hawks" i ",Annex," $3 "," $4 ",8pm" > "seller.csv"
  print "venue,Annex," $2 "," $3 "," $4 > "fixes.csv"
}' venues.csv
"$PROGRAM" --corrections fixes.csv --format shows $feeds > nightly.csv
test "$(wc -l < nightly.csv)" -eq $((shows + 1))
test "$(grep -c Annex nightly.csv)" -eq 0
