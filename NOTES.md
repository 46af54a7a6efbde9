# Notes

## Open questions
- **Should sets from two feeds' lineups be told apart?** Under "Lollapalooza:", one feed has Ana Ruiz
  at 6pm and Iron Owls at 7pm, and another has Iron Owls at 7pm and Muse at 7:30pm. No one feed lists
  Ana Ruiz with Muse, so by README.md's limit those two are one show, and either's notice is for both.

## Rules that must always hold
1. A listing belongs to at most one show, and no listing goes missing from the account.
2. A parking pass or an upgrade never counts as a show, whatever remark follows it, and never sets
   a show's price.
3. An early and a late performance stay separate, even when a listing without a time resembles both,
   whatever their doors, and even when one moves to the other's old time.
4. The order of the feeds, and of their rows, never changes the totals.
5. A concert counts once, however many feeds list it and however they spell it.
6. A postponed show counts once, on its new date, and a canceled one doesn't count.
7. The shows by city, by genre and by week add up to the same total.
8. A notice for one headliner never moves or cancels another's separate show.
9. Extras and printed titles aside, corrections give the same shows as rewriting the feeds by hand,
   whatever the order of their rows. A row with a night rewrites the listings that end up on that
   night, and not one that a postponement takes away.
10. No correction makes an extra a show, or joins an early and a late performance.
11. A row with a night never changes the venue that's printed for another night.

## Other rules
Reading
- A feed's dates and times are local to the venue, even with "+00:00".
- Cells may be separated by commas, semicolons, tabs or bars.
- A row is skipped if it has no title, city or readable date, or more cells than the header.
- A time, price or second date that can't be read is reported, and the row is used without it.
- A price cell gives its first amount, or the top of a range from zero. "1 250" and "1.5k" can't be
  read.
- 03/05/2027 and times in UTC are refused as dates, since they don't say which night is meant.
- A time in a title is guessed like one in the time column, but says nothing of the feed's clock. A
  `doors` column does, and so does a skipped row, unless it has too many cells.
- A bare time that begins a title is a name, as in "2PM: World Tour". "7pm Show: Muse" has a time.
- "8h30" is in the morning, and "10h30" is guessed as "10:30" is.
- A range whose end has an am or pm needs no guess, so "10:00 - 11:30am" starts in the morning.
  It's taken to last twelve hours at most.
- A show before 05:00 belongs to the night before. Midnight in the time column ends its own date,
  and 00:00 in the date column means that there's no time.
- But if the doors are before midnight and the show is after, the date is the doors', and so is a new
  or an old date. One that's written with the show's time, as in 2027-03-06T00:30, is the show's.
- If two feeds' files have the same name, all feeds go by their paths. One file can't be given twice.

Matching
- Case, accents, punctuation, "the", presenters and tour names are ignored, and so is one typo in a
  word of five letters or a name of eight. Numbers have to match.
- In an act's name, a $ beside a letter is an s, a ! between two letters is an i, and "n" or "n'"
  between two words is "and". Both signs in "Bada$$" count, but not the $ in "US$20" or the N in
  "T.N.T.". Titles are printed as the feeds wrote them.
- A support act's listing joins the headliner's only if some listing names both.
- A vaguer listing may join two bills at one venue that start within 90 minutes, as "Yo-Yo Ma" joins
  "Austin Symphony with Yo-Yo Ma" and "Dvorak with Yo-Yo Ma". It doesn't if one of them could as
  well be for a show of its own headliner's that can't be the other's.
- Two bills that share a listed support act are one show if one has no time, or gives only its doors
  and takes the other's time. So Muse's notice takes "Iron Owls w/ Luna Vega" with it unless times tell
  the two apart. But if a notice with no time is all that's listed for Muse, it's a show apart. That
  leaves the symphony counted if only such a notice calls it "Dvorak with Yo-Yo Ma".
- A support act's listing that's over 90 minutes from the headliner's is a show of its own, and the
  headliner's notice leaves it.
- A listing that fits two shows equally well goes to the one that its act headlines, if just one is.
- "Summer Series: Muse" and "Summer Series: Iron Owls" at one venue and time are one show.
- For one feed's sets, the words before the colon have to name something, which "CANCELED:" and "KUTX
  presents:" don't. The doors are no show time, and "Support: Luna Vega" is no set.
- Sets go by the first date and time in that feed's own rows, so they stay apart when one is moved to
  another's night or time. Two acts that the feed ever lists at one time that night aren't told apart
  by name.
- "Muse w/ Iron Owls" names Muse's set alone, and "Muse & Iron Owls" names both. A set's support act
  goes with that set, unless it has its own.
- A listing that names a set, but is over 90 minutes from it, is for another performance.
- Two plain times over 90 minutes apart are two shows.
- A feed that lists one act twice, over 60 minutes apart, means two shows. That goes by the times in
  its own rows, old or new, unless the two rows agree on one of them.
- One feed's "7pm, moved to 9pm" and "9pm, moved to 11pm" are two sets all the same. A row for 9pm is
  then for the set that's now at 9pm, unless its feed still lists 7pm. Such notices from different
  feeds, or from date to date, are one show that moved twice.
- One feed's "7pm, moved to 9pm" and "9pm, moved to April 2" are two sets too.
- If one feed lists sets at 7pm and 9pm, and two others move 7pm to 9pm and 9pm to 11pm, the sets stay
  two, and both are at 11pm.
- A listing without a time that fits an early and a late show joins neither. It adds no show, and
  its feed gets no credit for one.
- Each day of a festival that's listed is one show, unless concerts go ahead at its venue that
  day, which are then counted in its place. A pass for several days never is, so a festival that's
  only sold that way isn't counted. A festival's listing goes the way of that festival's others, if it
  has no venue, or one that's alike to theirs and to the concert's.
- A concert names a festival if any of its listings' titles does, as in "Muse at Blues Fest". Their
  venues still have to be alike for the day to give way.
- A day's pass isn't the same show as a concert at its venue that names another act, so a notice for
  "Lollapalooza: Muse" isn't one for "Lollapalooza Friday Pass".
- "Early", "late" and "matinee" in titles keep shows apart, and stand in for a missing time. As a
  name's last word, one gives way to a clearer mark. "Too Late" and "John Early" mark nothing.
- A listing without a venue may be at any, but never joins two. If it fits both it's undecided, and
  its notice goes for both. Only a name that's alike to both joins them, as "Blue Note" joins "Blue
  Note NYC" and "Blue Note Upstairs".
- A show that moves to another venue counts at both, until a correction says that they're one.
- "Portland" joins "Portland, OR" unless another Portland is listed, and then it goes by its venue.
- A postcode is ignored. "Austin Texas" needs no comma if some listing has Austin.
- "Parking Lot" begins a name only after "the", or before a plural or a word such as "party". "Free
  parking" has to begin its phrase, since Home Free is a band.
- A festival's orchestra or choir is an act, and not the festival.
- A remark that ends in "available" or "sold out" doesn't make a listing a festival pass either. It
  never names the headliner, but an act that it names is on the bill. A time, a mark or a notice in
  it still counts, as in "(Late Show Sold Out)" and "(canceled, refunds available)".
- A dash or a colon ends a part even inside brackets, so "Muse (VIP - sold out)" is an upgrade.
- A feed's `type` can mark a listing as an extra, but can't make an extra a concert. A `type` of
  "suite" marks an upgrade.

Doors
- They're read from the time, from a `doors` column, or from a title that has the listing's only
  time. Doors that can't be read, or aren't before the show, are ignored if there's a show time.
- A row whose time is only the doors takes a later time in its own date or title as its show's.
- A listing with both its doors and its show time never takes another's time.
- If a listing could take several show times, it takes the first that joins no two performances. One
  of its own headliner's comes before any other, and then one that's given with its doors.
- If one listing has to keep its time, so do the others at that time that could be the same show.
- A notice of a new date finds its show by the doors too.

Postponements
- When one feed says that a show is off and another still sells it, it's off.
- A show that's postponed with no new date isn't counted. "Rescheduled" alone means that the
  listing has the new date. So does "postponed" beside an old date, unless the new one is "TBA".
- In a title or a status, a new time needs "at" and an am or pm: "moved to April 2 at 10pm".
- A notice without a time applies to every performance that it could mean. If its act headlines some
  of those, it means only them. One for "Summer Series: Muse" isn't for "Summer Series: Iron Owls",
  if Muse has a show that it fits as well.
- A notice only reaches another headliner's show if the two bills are one show. A notice with no
  time, or that doesn't name the act that they share, isn't enough to make them one.
- A support act that cancels doesn't cancel the show, but its new date moves the show. An act after
  "with", "+" or "special guest" is support, even in "Drones Tour with Muse".
- A moved show keeps its time unless the notice gives another, and fits just that performance.
- Another feed's notice never joins two sets that one feed lists, even if it gives them one time.
- A canceled festival's concerts count until they're called off too.
- In a festival's title, a notice's words are "canceled", "postponed", "rescheduled" and "moved". "Due
  to" begins a reason if the title has one, or if the row is a notice by its other columns. Otherwise
  it's a name, as in "Blues Fest: Because of Ghosts". So is the start of "Rain or Shine Fest".
- "Lollapalooza - Canceled due to weather" calls off "Lollapalooza Friday Pass" too.
- A listing that fits two performances stays if either stays. If both move, it goes to the later date.
- A notice that gives its old date but not its old time may be for its bill's only performance that
  night, whatever its time, unless its own feed still lists that as going ahead.
- If feeds give two new dates, or point at each other's, the later wins.

Corrections
- The file's separators, headings and kinds are read as loosely as a feed's, and other columns are
  ignored. A row with more cells than the header stops the run. So does a city's `for` that names no
  city, such as "TBA".
- Spaces, "&" and "and" are ignored in a name too. A row that's skipped stays skipped.
- A venue or a city is only corrected in its own column, and not in a title.
- "NYC" and "St. Louis" are short forms as a row's `name`. In the `city` column they're the same
  cities as New York and Saint Louis.
- The `city` column isn't itself corrected. Once Brooklyn is corrected to New York, a row that's
  limited to Brooklyn matches nothing, and has to say New York.
- If a row gives no region, a corrected city keeps its own only where some listing has the new city in
  that region. So "Hoboken, NJ" can join "New York, NY", while "PDX, OR" joins the right Portland.
- A mark, a time or a notice in an act's name goes by what the feed wrote, since rules 3 and 6 come
  before rule 9. So "Muse Early" and "Muse Late" stay apart when both are corrected to Muse, and a
  band called Jane Early stays marked early under any other name.
- A state's name and code are one region, as are Britain's names. "FR" and "France" need a row each.
- A row that's limited to "Portland, OR" wins over one for "Portland". Each step of a chain takes the
  row that wins in that city, so rows for two different cities make no circle.
- Two rows differ if their `for` isn't the same text, even if chains would bring them together. An
  act's only has to be the same name, since it's never printed.
- An act is whole if just a tour's name, a time or the like follows it, as in "Muse Drones Tour", or
  if it's one of a list, as in "Muse & Luna Vega". It isn't in "Muse Trio" or "Muse Tribute Show".
  Where two names overlap in a title, the first is corrected, and then the longer.
- A row for Thursday or Live corrects the band, and not "Thursday: Muse" or "Muse (Live)".
- An act's correction can make a concert a festival, or a festival a concert. It can add a mark such
  as "late", but never takes one away. It can't make a day's pass of a listing with a time, unless the
  feed's words for a pass lacked only the festival, as in "ACL - Single Day".
- `opener` rows make no chain, clash or circle. Muse headlines "Summer Series: Muse" too, but not
  "Iron Owls (feat. Muse)". A festival doesn't headline its concerts.

Corrections for one night
- A listing's night is the one that's printed for it, after any postponement. So a row for the new
  date corrects a moved show's stale listings too, and a row for the old date renames none of them.
  Parking and other extras don't move, and go by their own night.
- A row with a night beats any without one. Among a night's rows, one with a city or region wins.
- Rows that clash or make a circle on one night, in any city, stop the run even if they match nothing.
- A row that corrects a name to itself on one night is an exception to the row for every night.
- On a corrected night, a notice finds its show by the venue's usual name or by that night's. If only
  that night's name sends a listing to another date, it joins the show at the notice's venue, and has
  no vote on that venue's name. But if that date has two sets there, its arrival can change which set
  other listings fit, and so which of their spellings is printed. Rules 3 and 6 come before rule 11.
- So if Mohawk is Emo's on March 5, a feed moves Muse at Emo's to April 2, and a stale feed still has
  Muse at Mohawk, that's one show at Emo's. `--format listings` prints Mohawk for the stale listing.
- Two notices that move one show from its corrected night, and give unlike venues, stay two shows. If
  they give one new date, a row for that night joins them.
- A plain "Portland" goes by its venue as it's corrected for its night.

Doubles
- A show's headliner is that of its printed title, after corrections. Headliners are compared as in
  matching, so a typo makes no difference, and "Summer Series: Muse" has the same one as "Muse".

The digest
- Weeks start on Monday, and those with no show aren't listed.
- Without `--from` and `--to`, empty nights are counted from the first show in any city to the last.
- A night is crowded for a genre if that genre alone has `--crowded` shows in the city.
- A show's genre goes by a vote of its feeds, and a tie by the alphabet. A support act's listing
  only votes if no other does.
- A show's price is its cheapest paid ticket, and the typical price is the median over shows. A show
  is free if its only price is zero, and free shows are counted apart.
- Currencies are never converted. "$" or a bare number is in the one that its city names most often.
- `--format listings` shows each listing's night and time after any move, and its show's time in
  place of the doors'.
