# Reviews

## 2027-01-08, at 876842a
I read the code and its claims, and ran the built program on:
- hand-written rows with odd titles, times, prices, regions, statuses and dates, and the gaps that
  README.md and NOTES.md name;
- rows with a night: bad dates, swapped venues, and shows that are also canceled or postponed;
- a feed that's empty, cut short, given twice through a link, or is the program's own output;
- 5,000 small random markets for each of these changes, none of which changed a total: reversing the
  rows and the corrections, renaming the feeds, repeating the rows or a feed, and adding a row with a
  night that matches nothing;
- the same markets with and without rows for one night, which found question 3 below;
- test/large.sh, and resellers' feeds with thousands of rows for one show.

### Bugs, worst first
Each exits with 0 and no warning.

**1. Cities in two countries become one if each has a venue of the same name.**

    title,venue,city,date,time
    Muse,Palace Theatre,"Manchester, UK",2027-03-05,8pm
    Iron Owls,AO Arena,"Manchester, UK",2027-03-05,8pm
    Ana Ruiz,Palace Theatre,"Manchester, NH",2027-03-05,8pm

- Right: 2 shows in Manchester, UK and 1 in Manchester, NH, with no crowded night. Every row gives
  its region, and README.md only joins towns within Britain.
- Got: "3 shows in 1 city", "MANCHESTER: 3 shows" and a crowded night. Both cities really have a
  Palace Theatre. "Palace Bar" in the last row does the same, while "Rex" gives two cities. If both
  Palace Theatres have Swan Lake that night, canceling it in New Hampshire cancels it in England too.

**2. A venue's full name doesn't join its two short names, so the concert counts twice.**

    title,venue,city,date,time,status
    Muse,ACL Live,Austin,2027-03-05,8pm,
    Muse,Moody Theater,Austin,2027-03-05,8pm,
    Muse,ACL Live at the Moody Theater,Austin,2027-03-05,8pm,

- Right: one show. NOTES.md says that a name that's alike to two venues joins them, and README.md at
  that commit called it proved, under "Merging" and "A symphony's two bills". The same rows with "Blue
  Note NYC", "Blue Note Upstairs" and "Blue Note" are one show.
- Got: two shows, with the Moody Theater row by itself. If the first row is `canceled`, the concert is
  still counted. "Stubb's", "Waller Creek Amphitheater" and "Stubb's Waller Creek Amphitheater" are two
  shows too. `--format doubles` does list the pair.

**3. "9pm show, 7pm doors" is read as a show at 7pm, so the concert counts twice.**

    title,venue,city,date,time
    Muse,Mohawk,Austin,2027-03-05,"9pm show, 7pm doors"
    Muse,Mohawk,Austin,2027-03-05,9pm

- Right: one show at 21:00, as with "Show 9pm, doors 7pm" ("The doors aren't a second show"). At the
  least, the cell should be reported as unreadable, as "7pm doors, 9pm show" is.
- Got: two shows, at 19:00 and 21:00, which are too far apart for `--format doubles` to list.
  "9pm show / 7pm doors" and "9pm show (7pm doors)" are read as 19:00 too.

**4. A band whose name ends in "Present" drops off its own bill.**

    title,venue,city,date,time,status
    The Wedding Present w/ Luna Vega,Mohawk,Austin,2027-03-05,8pm,
    The Wedding Present,Mohawk,Austin,2027-03-05,8pm,

- Right: one show, since both name the same headliner in the same words (rule 5 in NOTES.md).
- Got: two shows. So it is with "The Wedding Present - Bizarro Tour" or "KUTX presents The Wedding
  Present" as the first title, and an `opener` row doesn't join the pair above. If the second row is
  `canceled`, the concert is still counted (rule 6). If it's instead a `canceled` row for Luna Vega,
  the support act calls the whole show off.

**5. A show that's put off twice takes minutes if a reseller lists its seats.**

    awk 'BEGIN {
      print "title,venue,city,date,time,status"
      for (i = 0; i < 3000; i++)
        printf "Muse - Section %d Row %d,Moody Center,Austin,2027-03-05,8pm,moved to April 2\n",
          100 + i / 25, 1 + i % 25
    }' > seats.csv
    echo 'title,venue,city,date,time,status
    Muse,Moody Center,Austin,2027-03-05,8pm,moved to May 7' > hall.csv
    tmp/main --format shows seats.csv hall.csv

- Right: a second or so. It takes 0.3 s if the hall says April 2 too, and README.md only warns of a
  show with tens of thousands of rows.
- Got: the right show, after 140 s. 1,000 rows take 5 s, and 2,000 take 38 s.

### For the owner to decide
I saw each of these. They're documented or could be meant, but can give an editor a wrong number
with no warning.

1. **Should a row for one night join two notices?** With Mohawk corrected to Emo's on March 5, if
   both feeds then say "moved to April 2", Muse counts twice on April 2 until that night has a row
   too. If one says May 7, Muse counts on both dates, and `--format doubles` lists nothing.
2. **Should a row for one night be able to name an act?** If Muse and Iron Owls swap Mohawk and
   Emo's, a row joins each pair, but prints both shows at Emo's.
3. **May a row for one night change another night's city?** Say that Doug Fir's only listing in
   "Portland, OR" is corrected to Wonder Ballroom on March 5, and "Portland, ME" is listed too. Doug
   Fir's show on March 12, in plain "Portland", then leaves Oregon for a third Portland.
4. **Should a `date` column in the corrections be refused?** It's ignored, so a row that was meant
   for one night corrects the venue all year.
5. **Should more regions be known?** "Toronto, ON" and "Toronto, Ontario" are two cities unless they
   share a venue, and "Massey Hall" and "Massey Hall Toronto" aren't enough. So are "Austin, TX" and
   "Austin, United States of America". But "Newport, Wales" and "Newport, England" are one.
6. **Which year is a date without one in?** On a row for 2027-06-05, "moved to April 2" means 2028,
   so the show counts twice beside a row for 2027-04-02. "Moved from June 5" on that row misses too.
   The limit is 31 days earlier, which neither README.md nor NOTES.md gives.
7. **Should unclear notices be reported?** "Rescheduled: April 2", "rescheduled for 2028", "date
   changed to April 2" and "called off" leave the show counted on its old date. "Not canceled",
   "(previously postponed)" and "(opener Luna Vega canceled)" call it off, and so does "opener
   canceled" as a `status`, though not as a part of the title.
8. **Is a run that slips by a day one show?** One feed's "March 5, moved to March 6" and "March 6,
   moved to March 7" count as one, though it listed two nights.
9. **Should a banner or a shared opener join two headliners?** "LOW TICKETS: Muse" and "LOW TICKETS:
   Iron Owls" at one venue and time are one show, and either's cancellation calls off both. So it is
   with "Muse w/ Luna Vega" and an untimed "Iron Owls w/ Luna Vega", if Luna Vega has a row.
10. **Are Moody Center and Moody Theater one place?** They're alike, so a notice at one cancels the
    same act's show at the other.
11. **Is a garage a venue?** "Muse" at "Moody Center Parking Garage" is a concert, while at "Moody
    Center Parking" it's parking.
12. **Is "Muse presents: The Drones Tour" Muse's show?** It isn't joined to "Muse", and stays counted
    when that's canceled.
13. **Should a festival that's only sold as a 3-day pass count?** It adds no show.
14. **Is "Free parking" or "Free drink with ticket" a price?** Either makes the show free.
