# Notes

## Open questions
There are none. README.md lists the known limits.

## Rules that must always hold
1. A listing belongs to at most one show, and no listing goes missing from the account.
2. A parking pass or an upgrade never counts as a show, whatever remark follows it and whatever the
   corrections, and never sets a show's price.
3. An early and a late performance stay separate, even when a listing without a time resembles both,
   whatever their doors and the corrections, and even when one moves to the other's old time.
4. The order of the feeds, and of their rows, never changes the totals.
5. A concert counts once, however many feeds list it and however they spell it.
6. A postponed show counts once, on its new date, and a canceled one doesn't count.
7. The shows by city, by genre and by week add up to the same total.
8. A notice for one headliner never moves or cancels another's separate show.
9. Extras and printed titles aside, corrections give the same shows as rewriting the feeds by hand,
   whatever the order of their rows. A row with a night rewrites the listings that end up on that
   night, and never changes the venue that's printed for another. Rules 3 and 6 come before this
   one.

## Other rules
A *performance* is one of an act's shows on one night, such as the early or the late one. A *set* is
one act of a lineup, as in "Lollapalooza: Muse".

### Reading a feed
- Cells may be separated by commas, semicolons, tabs or bars.
- A row is skipped if it has no title, city or readable date, or more cells than the header. A time,
  price or second date that can't be read is reported, and the row is used without it.
- Dates and times are local to the venue, even with "+00:00". 03/05/2027 and times in UTC are
  refused, since they don't say which night is meant.
- A price cell gives its first amount, or the top of a range from zero. "1 250" and "1.5k" can't be
  read.
- If two feeds' files have the same name, all feeds go by their paths. One file can't be given
  twice.

### Times and doors
- A feed uses the 24-hour clock if its time or `doors` column ever has an hour from 13 to 23, or a
  leading zero, with no am or pm. A skipped row counts, unless it has too many cells.
- A time in a title is guessed like one in the time column. "08:00" and "8h30" are in the morning, a
  time in a date column is never guessed, and a range of up to twelve hours goes by its end's am or
  pm.
- A bare time that begins a title is a name, as in "2PM: World Tour". "7pm Show: Muse" has a time.
- A show before 05:00 belongs to the night before, unless its doors are before midnight and its date
  isn't written with the show's time. That goes for a new or an old date too. Midnight in the time
  column ends its own date, and 00:00 in the date column means that there's no time.
- "Show" and "doors" may each come before or after their own time, in either order, set apart by a
  comma, a slash or brackets.
- The doors are read from the time, a `doors` column, or a title that has the listing's only time.
  Doors that can't be read, or aren't before the show, are ignored if there's a show time. A row
  with only its doors takes a later time in its own date or title as its show's.
- Among listings for one bill, venue and night, one whose time is exactly another's doors takes that
  one's show time. One with only its doors takes the first show time from then to three hours later,
  both included. One that gives both times keeps them.
- Of several show times, a listing takes the first that joins no performances that one feed lists
  separately or that titles mark. Its own headliner's come first, and then those given with its
  doors. If it has to keep its time, so do the others at that time that could be the same show.

### Extras
- A `type` can mark an extra, as "suite" does, but can't make an extra a concert.
- "Free parking" marks nothing if it begins its phrase, since Home Free is a band. "Parking Lot"
  begins a name after "the", or before a plural or a word such as "party".
- The venue's own name marks nothing if it's as in the `venue` column, and follows "at", comes
  before "presents" or is a whole part of the title.
- The rest of a title counts as usual beside a remark. A remark on what's available or sold out
  makes no festival pass and names no headliner, but a support act, a time, a mark or a notice in it
  counts.
- A dash or a colon ends a part even inside brackets, so "Muse (VIP - sold out)" is an upgrade.

### Names
- Case, accents, punctuation, "the", presenters and tour names are ignored, and so is one typo in a
  word of five letters or a name of eight. Numbers have to match.
- In an act's name, a $ beside a letter is an s, a ! between two letters is an i, and "n" or "n'"
  between two words is "and". The $ in "US$20" and the N in "T.N.T." stay as they are.
- A listing without a venue may be at any, but never joins two, and its notice goes for both. A name
  that's alike to two venues joins them, as "Blue Note" does "Blue Note NYC" and "Blue Note
  Upstairs", unless they share no word but ones such as "theater".
- "Portland" joins "Portland, OR" unless another Portland is listed, and then it goes by its venue.
  A postcode is ignored, and "Austin Texas" needs no comma if some listing has Austin.
- A state's name and code are one region. So are UK, GB, United Kingdom, Great Britain, England,
  Scotland, Wales and Northern Ireland, which are printed as "UK". No shared venue joins two US
  states, or the UK to a state or a Canadian province's code.

### Bills and performances
- An act after "with", "+" or "special guest" is support, even in "Drones Tour with Muse". Its own
  listing joins the headliner's only if some listing names both. If it's over 90 minutes from the
  headliner's, it's a show of its own, and the headliner's notice leaves it.
- A vaguer listing may join two bills at one venue that start within 90 minutes, as "Yo-Yo Ma" joins
  "Austin Symphony with Yo-Yo Ma" and "Dvorak with Yo-Yo Ma". So may a shared support act's listing,
  also if one bill has no time or only its doors. It doesn't if one of them could as well be for a
  show of its own headliner's that can't be the other's.
- A listing that fits two shows equally well goes to the one that its act headlines, if just one is.
  Otherwise its feed gets no credit for either.
- "Early", "late" and "matinee" in titles keep performances apart, and stand in for a missing time.
  As a name's last word, one gives way to a clearer mark. "Too Late" and "John Early" mark nothing.
- A feed that lists one act twice, over 60 minutes apart, means two performances. That goes by the
  times in its own rows, old or new, unless the two rows agree on one of them. No other feed's
  notice joins the two, even if it gives them one time.
- One feed's "7pm, moved to 9pm" and "9pm, moved to 11pm" or "to April 2" are two performances all
  the same. A row for 9pm is then for the one that's now at 9pm, unless its feed still lists 7pm.
  Such notices from different feeds are one show that moved twice.

### Notices
- A show that's postponed with no new date isn't counted. "Rescheduled" alone means that the listing
  has the new date. So does "postponed" beside an old date, unless the new one is "TBA".
- A moved show keeps its time unless the notice gives another, and fits just that performance. In a
  title or a status, a new time needs "at" and an am or pm. A notice finds its show by the doors
  too.
- A notice without a time applies to every performance that it could mean. If its act headlines some
  of those, it means only them. One for "Summer Series: Muse" isn't for "Summer Series: Iron Owls",
  if Muse has a show that it fits as well.
- A notice only reaches another headliner's show if the two bills are one show. A notice with no
  time, or that doesn't name the act that they share, isn't enough to make them one.
- A support act that cancels doesn't cancel the show, but its new date moves the show.
- A listing that fits two performances stays if either stays. If both move, or feeds give two new
  dates or point at each other's, the later date wins.
- A notice that gives its old date but not its old time may be for its bill's only performance that
  night, whatever its time, unless its own feed still lists that as going ahead.

### Festivals and sets
- A day gives way to a concert if one venue's name has every word of the other's, allowing for
  spellings and initials. If any of the concert's titles names the festival, alike venues are
  enough. The day's other listings go with it, if they have no venue or one that's alike to both.
- A day isn't the same show as a concert that names another act. So a notice for "Lollapalooza:
  Muse" leaves "Lollapalooza Friday Pass", and a canceled festival's concerts still count.
- A festival's orchestra or choir is an act, and not the festival.
- In a festival's title, these name no act: a notice's reason, up to the end of that part;
  "indefinitely" or "until further notice" after "canceled", "postponed", "rescheduled" or "moved",
  and "event" before one; and "rain or shine". So "Lollapalooza - Canceled due to weather" calls off
  "Lollapalooza Friday Pass". A mark or a time in a reason is read as usual.
- A reason needs a notice in its row, so "Blues Fest: Because of Ghosts" names an act. "Rain or
  Shine Fest" is a name too.
- For a lineup, the words before the colon have to name something, which "CANCELED:" and "KUTX
  presents:" don't. What follows is no set if it's a support act, a seat, a festival, a note such as
  "Thursday" or only signs, if it begins with "live", or if it has one of the words tour, concert,
  show, release, anniversary, acoustic, seats or seated.
- Sets go by the first date and show time in their feed's own rows, so they stay apart when one is
  moved to another's. Two acts that the feed ever lists at one time that night aren't told apart.
- Any feed's listing or notice at that venue goes with the set that it names, unless it's over 90
  minutes from it. "Muse w/ Iron Owls" names Muse's alone, and "Muse & Iron Owls" names both. A
  set's support act goes with it, unless it has its own. A title with only the heading goes by its
  time, and its notice with no time is for every set.

### Corrections
- The file's separators, headings and kinds are read as loosely as a feed's. A row with more cells
  than the header stops the run, and so does a city's `for` that names no city, such as "TBA".
  Repeated rows, and those that match nothing, are harmless.
- Titles are printed as written. What's an extra, and any mark, time or notice in an act's name,
  goes by what the feed wrote. So "Muse Early" and "Muse Late" stay apart when both are corrected to
  Muse.
- Spaces, "&" and "and" are ignored in a name too. A venue or a city is only corrected in its own
  column, and an act in a title, a notice, the support column or an `opener` row.
- An act is whole if just a tour's name, a time or the like follows it, or if it's one of a list. It
  isn't in "Muse Trio" or "Muse Tribute Show", and a row for Thursday or Live leaves "Thursday:
  Muse" and "Muse (Live)". Where two names overlap, the first is corrected, and then the longer.
- An act's correction can make a concert a festival, or the reverse, and can add a mark such as
  "late". It can't make a day's pass of a listing with a time, unless the feed's words for a pass
  lacked only the festival, as in "ACL - Single Day".
- `opener` rows make no chain, clash or circle. Muse headlines "Summer Series: Muse" too, but not
  "Iron Owls (feat. Muse)". A festival doesn't headline its concerts.
- A city with no region matches it in any, and "Hollywood, CA" matches only listings that give that
  region. "FR" and "France" need a row each. If a row gives no region, a corrected city keeps its
  own only where some listing has the new city there, so "Hoboken, NJ" can join "New York, NY".
- The `city` column isn't for `city` rows. It goes by the listing's corrected city, and isn't itself
  corrected. There "NYC" and "St. Louis" are New York and Saint Louis, though as a `name` they're
  not.
- Chains are followed, and a row may just respell a name, or make an exception by correcting it to
  itself. Each step takes the row that wins there: one with a night, then one with a city, then one
  with a region. So rows for different cities or nights never disagree or make a circle.
- Two rows disagree if their `for` isn't the same text, even if chains would bring them together, or
  they match nothing. An act's only has to be the same name, since it's never printed.

### Corrections for one night
- Only a `venue` row may have a night, and it has to be a real date as YYYY-MM-DD, or the run stops.
- A listing's night is the one that's printed for it. So a row for a moved show's new date corrects
  its stale listings too, and one for the old date renames none of them. Extras don't move. A plain
  "Portland" goes by its venue as it's corrected for its night.
- On a corrected night, a notice finds its show by the venue's usual name or by that night's. A
  listing that only that night's name sends to another date joins the show at the notice's venue,
  has no vote on that venue's name, and keeps its own in `--format listings`. If that date has two
  performances there, its arrival can change which one other listings fit, and so which of their
  spellings is printed.

### What's printed
- Weeks start on Monday, and those with no show aren't listed.
- Without `--from` and `--to`, empty nights are counted from the first show in any city to the last.
- A night is crowded for a genre if that genre alone has `--crowded` shows in the city.
- A show's genre goes by a vote of its feeds, and a tie by the alphabet. A support act's listing
  only votes if no other does.
- The typical price is the median over paid shows, and currencies are never converted. A show is
  free if its only price is zero, and free shows are counted apart.
- `--format listings` shows each listing's night and time after any move, and its show's time in
  place of the doors'.
- `--format doubles` goes by the headliner of a show's printed title, after corrections. A typo
  makes no difference, and "Summer Series: Muse" has the same one as "Muse".
