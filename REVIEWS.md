# Reviews

## 2027-01-08, at 876842a
I read the code and its claims, and ran the built program on:
- hand-written rows with odd titles, times, prices, regions, statuses and dates, and the gaps that
  README.md and NOTES.md name;
- rows with a night: bad dates, swapped venues, and shows that are also canceled or postponed;
- a feed that's empty, cut short, given twice through a link, or is the program's own output;
- 5,000 small random markets for each of these changes, none of which changed a total: reversing the
  rows and the corrections, renaming the feeds, repeating the rows or a feed, and adding a row with a
  night that matches nothing;
- the same markets with and without rows for one night, which found question 3 below;
- test/large.sh, and resellers' feeds with thousands of rows for one show.

### Bugs, worst first
Each exits with 0 and no warning.

**1. Cities in two countries become one if each has a venue of the same name.**

    title,venue,city,date,time
    Muse,Palace Theatre,"Manchester, UK",2027-03-05,8pm
    Iron Owls,AO Arena,"Manchester, UK",2027-03-05,8pm
    Ana Ruiz,Palace Theatre,"Manchester, NH",2027-03-05,8pm

- Right: 2 shows in Manchester, UK and 1 in Manchester, NH, with no crowded night. Every row gives
  its region, and README.md only joins towns within Britain.
- Got: "3 shows in 1 city", "MANCHESTER: 3 shows" and a crowded night. Both cities really have a
  Palace Theatre. "Palace Bar" in the last row does the same, while "Rex" gives two cities. If both
  Palace Theatres have Swan Lake that night, canceling it in New Hampshire cancels it in England too.

**2. A venue's full name doesn't join its two short names, so the concert counts twice.**

    title,venue,city,date,time,status
    Muse,ACL Live,Austin,2027-03-05,8pm,
    Muse,Moody Theater,Austin,2027-03-05,8pm,
    Muse,ACL Live at the Moody Theater,Austin,2027-03-05,8pm,

- Right: one show. NOTES.md says that a name that's alike to two venues joins them, and README.md at
  that commit called it proved, under "Merging" and "A symphony's two bills". The same rows with "Blue
  Note NYC", "Blue Note Upstairs" and "Blue Note" are one show.
- Got: two shows, with the Moody Theater row by itself. If the first row is `canceled`, the concert is
  still counted. "Stubb's", "Waller Creek Amphitheater" and "Stubb's Waller Creek Amphitheater" are two
  shows too. `--format doubles` does list the pair.

**3. "9pm show, 7pm doors" is read as a show at 7pm, so the concert counts twice.**

    title,venue,city,date,time
    Muse,Mohawk,Austin,2027-03-05,"9pm show, 7pm doors"
    Muse,Mohawk,Austin,2027-03-05,9pm

- Right: one show at 21:00, as with "Show 9pm, doors 7pm" ("The doors aren't a second show"). At the
  least, the cell should be reported as unreadable, as "7pm doors, 9pm show" is.
- Got: two shows, at 19:00 and 21:00, which are too far apart for `--format doubles` to list.
  "9pm show / 7pm doors" and "9pm show (7pm doors)" are read as 19:00 too.

**4. A band whose name ends in "Present" drops off its own bill.**

    title,venue,city,date,time,status
    The Wedding Present w/ Luna Vega,Mohawk,Austin,2027-03-05,8pm,
    The Wedding Present,Mohawk,Austin,2027-03-05,8pm,

- Right: one show, since both name the same headliner in the same words (rule 5 in NOTES.md).
- Got: two shows. So it is with "The Wedding Present - Bizarro Tour" or "KUTX presents The Wedding
  Present" as the first title, and an `opener` row doesn't join the pair above. If the second row is
  `canceled`, the concert is still counted (rule 6). If it's instead a `canceled` row for Luna Vega,
  the support act calls the whole show off.

**5. A show that's put off twice takes minutes if a reseller lists its seats.**

    awk 'BEGIN {
      print "title,venue,city,date,time,status"
      for (i = 0; i < 3000; i++)
        printf "Muse - Section %d Row %d,Moody Center,Austin,2027-03-05,8pm,moved to April 2\n",
          100 + i / 25, 1 + i % 25
    }' > seats.csv
    echo 'title,venue,city,date,time,status
    Muse,Moody Center,Austin,2027-03-05,8pm,moved to May 7' > hall.csv
    tmp/main --format shows seats.csv hall.csv

- Right: a second or so. It takes 0.3 s if the hall says April 2 too, and README.md only warns of a
  show with tens of thousands of rows.
- Got: the right show, after 140 s. 1,000 rows take 5 s, and 2,000 take 38 s.

### For the owner to decide
I saw each of these. They're documented or could be meant, but can give an editor a wrong number
with no warning.

1. **Should a row for one night join two notices?** With Mohawk corrected to Emo's on March 5, if
   both feeds then say "moved to April 2", Muse counts twice on April 2 until that night has a row
   too. If one says May 7, Muse counts on both dates, and `--format doubles` lists nothing.
2. **Should a row for one night be able to name an act?** If Muse and Iron Owls swap Mohawk and
   Emo's, a row joins each pair, but prints both shows at Emo's.
3. **May a row for one night change another night's city?** Say that Doug Fir's only listing in
   "Portland, OR" is corrected to Wonder Ballroom on March 5, and "Portland, ME" is listed too. Doug
   Fir's show on March 12, in plain "Portland", then leaves Oregon for a third Portland.
4. **Should a `date` column in the corrections be refused?** It's ignored, so a row that was meant
   for one night corrects the venue all year.
5. **Should more regions be known?** "Toronto, ON" and "Toronto, Ontario" are two cities unless they
   share a venue, and "Massey Hall" and "Massey Hall Toronto" aren't enough. So are "Austin, TX" and
   "Austin, United States of America". But "Newport, Wales" and "Newport, England" are one.
6. **Which year is a date without one in?** On a row for 2027-06-05, "moved to April 2" means 2028,
   so the show counts twice beside a row for 2027-04-02. "Moved from June 5" on that row misses too.
   The limit is 31 days earlier, which neither README.md nor NOTES.md gives.
7. **Should unclear notices be reported?** "Rescheduled: April 2", "rescheduled for 2028", "date
   changed to April 2" and "called off" leave the show counted on its old date. "Not canceled",
   "(previously postponed)" and "(opener Luna Vega canceled)" call it off, and so does "opener
   canceled" as a `status`, though not as a part of the title.
8. **Is a run that slips by a day one show?** One feed's "March 5, moved to March 6" and "March 6,
   moved to March 7" count as one, though it listed two nights.
9. **Should a banner or a shared opener join two headliners?** "LOW TICKETS: Muse" and "LOW TICKETS:
   Iron Owls" at one venue and time are one show, and either's cancellation calls off both. So it is
   with "Muse w/ Luna Vega" and an untimed "Iron Owls w/ Luna Vega", if Luna Vega has a row.
10. **Are Moody Center and Moody Theater one place?** They're alike, so a notice at one cancels the
    same act's show at the other.
11. **Is a garage a venue?** "Muse" at "Moody Center Parking Garage" is a concert, while at "Moody
    Center Parking" it's parking.
12. **Is "Muse presents: The Drones Tour" Muse's show?** It isn't joined to "Muse", and stays counted
    when that's canceled.
13. **Should a festival that's only sold as a 3-day pass count?** It adds no show.
14. **Is "Free parking" or "Free drink with ticket" a price?** Either makes the show free.

## 2027-01-08, a second review, at 7ba85b3
The code is as it was above, and I haven't repeated those findings. I read it, and ran the built
program on:
- notices and times in titles, titles that disagree with their `status`, and festivals' lineups,
  venues and notices;
- corrections of acts, cities and openers, and odd prices, genres, headings and quotes;
- 30,000 small random markets, a third of them with junk and odd Unicode in their cells. None
  panicked, or changed its JSON with shuffled rows or another separator. The shows and each feed's
  "only here" matched a separate count from `--format shows`. So did the weeks, crowded and empty
  nights and medians, which I checked in the markets without junk;
- 16 shapes of a reseller's feed, with up to 2,000 seats for one concert.

### Bugs, worst first
Each exits with 0 and no warning. Unless it's given, the header is `title,venue,city,date,time,status`.

**1. One act's cancellation calls off other acts' sets at a festival.**

    Lollapalooza: Ana Ruiz,Grant Park,Chicago,2027-07-30,6pm,
    Lollapalooza: Iron Owls,Grant Park,Chicago,2027-07-30,7pm,canceled
    Lollapalooza: Muse,Grant Park,Chicago,2027-07-30,8pm,

- Right: Ana Ruiz and Muse count (rule 8 in NOTES.md), as they do if the titles begin "Lollapalooza
  Festival:". The owner only made a series one show "at one venue and time".
- Got: no shows. Ana Ruiz and Muse are two separate shows, both canceled, and Iron Owls is undecided.
  Without the cancellation, the three sets count as two.

**2. A new time in a title is also taken as the old one, so the wrong set moves, or none does.**

    Muse (moved to April 2 at 10pm),Mohawk,Austin,2027-03-05,,
    Muse,Mohawk,Austin,2027-03-05,7pm,

- Right: one show, on April 2 at 22:00 (rule 6), as with the same words in `status`. They're NOTES.md's
  own example for "a title or a status".
- Got: two shows, on March 5 and April 2. Beside sets at 7pm and 10pm, "Muse (Early Show) - moved to
  April 2 at 10pm" moves the late set and leaves the early one. An old time is likewise taken as the
  new: on April 2, "Muse (rescheduled from March 5 at 7pm)" and "Muse" at 9pm are two shows.

**3. A festival stays counted if its notice gives a reason.**

    Austin Blues Festival - Canceled due to weather,Zilker Park,Austin,2027-03-05,,
    Austin Blues Festival,Zilker Park,Austin,2027-03-05,,

- Right: no show (rule 6), as without "due to weather", or with Muse in the festival's place.
- Got: "1 show" and "1 canceled". It stays counted with "(postponed indefinitely)" or "Event Canceled:"
  too, and counts on both dates with "- postponed due to weather - new date April 2". Nor does a plain
  cancellation reach "Austin Blues Festival (rain or shine)".

**4. A festival vanishes because of an unrelated concert across town.**

    Winnipeg Folk Festival,Birds Hill Park,Winnipeg,2027-07-09,noon,
    Muse,Park Theatre,Winnipeg,2027-07-09,8pm,

- Right: two shows. By NOTES.md, a festival's day only gives way to concerts "at its venue", and these
  rows share no act, time or venue.
- Got: only Muse. The festival is a "festival day with its own concerts". A concert at "The Chicago
  Theatre" does the same to a festival at "Millennium Park Chicago".

**5. An old notice in the title hides a newer one in the status, so the concert counts twice.**

    Muse (rescheduled to March 5),Mohawk,Austin,2027-03-05,8pm,moved to April 2
    Muse,Mohawk,Austin,2027-04-02,8pm,

- Right: one show, on April 2 (rule 6), as when the status is "postponed to April 2".
- Got: two shows, on March 5 and April 2.

**6. "Has been canceled" misses its show if the act is corrected, or has a one-word name.**

    21 Pilots has been canceled,Mohawk,Austin,2027-03-05,8pm,
    21 Pilots,Mohawk,Austin,2027-03-05,8pm,

Run it with README.md's correction, `act,21 Pilots,Twenty One Pilots,`.
- Right: no show (rules 6 and 9), as without the correction, or with both titles rewritten by hand.
- Got: one show, so the correction brings a canceled concert back. With no corrections, "Muse has been
  canceled" leaves "Muse" counted, and "Muse is postponed to April 2" counts it on both dates.

**7. The end of a range in a title is read as its start, so the concert counts twice.**

    Muse (8–11pm),Mohawk,Austin,2027-03-05,,
    Muse,Mohawk,Austin,2027-03-05,8pm,

- Right: one show at 20:00 (rule 5), as with "(8pm–11pm)" or "(8-11pm)".
- Got: two shows, at 20:00 and 23:00, which `--format doubles` doesn't list. So it is with "(8 - 11pm)"
  and "Muse 8pm to 11pm". "Muse (8pm til 2am)" adds a show on the night of March 4.

**8. 750 seats for one concert take minutes, with no notice at all.**

    awk 'BEGIN {
      print "title,venue,city,date,time"
      for (i = 0; i < 750; i++)
        printf "Section %d Row %d - Muse,Moody Center,Austin,2027-03-05,8pm\n",
          100 + i / 25, 1 + i % 25
    }' > seats.csv
    printf 'title,venue,city,date\nMuse,Moody Center,Austin,2027-03-05\n' > venue.csv
    tmp/main --format shows seats.csv venue.csv

- Right: a second or two, as when venue.csv is renamed hall.csv, or gives the time. README.md only
  warns of a show with tens of thousands of rows.
- Got: the one show, after 198 s. 500 rows take 65 s.
- Two more are slow with titles such as "Muse - Section 100 Row 1". 2,000 rows that alternate between
  "Moody Center ATX" and "Moody Center Austin", beside the venue's row at 8pm, take 224 s. 1,000 rows
  that alternate between 7pm, "moved to March 5 at 9pm", and 9pm, "moved to March 5 at 11pm", beside
  its row at 7pm, take 392 s. I timed up to four runs at once, on four cores.

**9. A corrected city isn't always printed as corrected.** With `city,NYC,New York City,` a listing in
NYC is printed as "New York". The ticket that added corrections says "Venues and cities are printed as
corrected". No count changes.

### For the owner to decide
I saw each of these too. They're documented or could be meant, but give no warning.

1. **Should one foreign price set a city's currency?** If Austin's shows cost $25 and $30, and one
   reseller lists the first at 500 MXN, they cost "MXN 25.00" and "MXN 30.00".
2. **Should "Evening" mark a set, and should a mark in `status` count?** One feed's untimed "Messiah
   (Matinee)" and "Messiah (Evening)" are one show. An untimed cancellation of the evening calls off a
   2pm matinee too, and the status "late show canceled" on an untimed row calls off both sets.
3. **Is "canceled, rescheduled to April 2" off?** It cancels the show on April 2, though another feed
   sells that date. So does `canceled` beside a `new date`.
4. **Can a rescheduled show be postponed again?** "Muse (rescheduled to March 5)" with the status
   `postponed` is counted on March 5, and so is "POSTPONED: Muse (rescheduled from January 10)".
5. **Is an extra that's named only in a remark a ticket?** "Muse (Parking Pass Sold Out)" at 5pm is a
   second show, and "Muse - VIP Upgrade Now Available" at $15 sets a $60 show's price.
6. **Should one row split a city?** A single listing in "Austin, MN", or a parking pass in "Austin,
   Downtown", parts plain "Austin" from "Austin, TX", except at the venues that they share. But one
   row in "Paris, TX" is counted in plain "Paris".
7. **Is a festival's day one show, whatever its times?** It counts twice if two feeds say 11am and 1pm.
8. **Should `artist` be read beside `event`?** It's ignored, so the artist "Muse" with the event "Drones
   Tour" is a second show beside "Muse".
9. **Are these read as you want?** The price "29.990" is 29,990, "CN¥200" is in yen, and "Free,
   parking $10" is $10. "Vampire Weekend Lawn Pass" is a multi-day pass, and "K-Pop" and "Kpop" are two
   genres.
