fn contents_of(text: Str) -> Contents { read(Feed { name: "venue", text }) }

const sample = """
  Event Name,Venue,City,Date,Start Time,Support,Genre,Price,Currency,URL
  "Night Hawks, live",Mohawk,"Austin, TX",2027-03-05,8pm,Luna Vega,Rock,$25,USD,x
  12" Singles,TBA,Austin,2027-03-06T00:30
  """

test "columns are found by their headings, and a short row leaves the rest empty" {
  contents = contents_of(sample)
  expect contents.problems.is_empty()
  [full, short] = contents.listings else panic("there are two rows")
  expect (full.line, full.title, full.city) == (2, "Night Hawks, live", "Austin, TX")
  expect "{full.night}" == "2027-03-05" and full.start == 20 * 60
  expect full.bill.resembles(Bill("Luna Vega", ""))
  expect full.genre == "rock" and full.price == Price { currency: "USD", amount: 25 }
  expect "{short.night}" == "2027-03-05" and short.start == 24 * 60 + 30
  expect not short.venue.is_known() and short.genre is none and short.price is none
}

test "a spreadsheet's export is read too" {
  contents = contents_of(
    "\u{feff}Artist;Venue;City;Date;Price\r\nMuse;Lido;Berlin;5 Mar 2027;20,50 €\r\n;;;;\r\n"
  )
  expect contents.problems.is_empty()
  expect contents.listings.map(listing => copy listing.price)
    == [some(Price { currency: "EUR", amount: 20.50 })]
}

test "a time in the title is used if there's no other" {
  text = """
    title,venue,city,date,time
    Night Hawks (10pm show),Mohawk,Austin,2027-03-05,
    Night Hawks (10pm show),Mohawk,Austin,2027-03-05,21:30
    Night Hawks - Midnight,Mohawk,Austin,2027-03-05,
    Night Hawks 7:30 PM,Mohawk,Austin,2027-03-05,
    Night Hawks - 3.05,Mohawk,Austin,2027-03-05,
    """
  expect contents_of(text).listings.map(listing => listing.start else -1)
    == [22 * 60, 21 * 60 + 30, -1, 19 * 60 + 30, -1]
}

test "a name isn't taken for a time" {
  title =
    each("2PM", "2PM - World Tour", "2PM (Late Show)", "Muse at the 9:30 Club", "Muse - 3AM Tour")
  expect times_in("title", [title]) == [""]
}

// Writes each listing's doors, and then its start.
fn times_in(headings: Str, rows: [Str]) -> List<Text> {
  lines = rows.map(row => "Mohawk,Austin,2027-03-05,{row}\n")
  contents_of("venue,city,date,{headings}\n{lines.join("")}").listings
    .map(each => [each.doors, each.start].filter_map(time => when.clock_text(try time)).join(" "))
}

test "the doors may be in a column of their own, or in the title" {
  expect times_in("title,doors", ["Muse,6pm", "Muse,Doors 6pm / Show 8pm"])
    == ["18:00 18:00", "18:00 20:00"]
  expect times_in("title,doors,time", ["Muse,6pm,8pm", "Muse,6pm,", "Muse,8pm,8pm", "Muse,?!,8pm"])
    == ["18:00 20:00", "18:00 18:00", "20:00", "20:00"]
  expect times_in("title", ["Muse (Doors 6pm)", "Muse - Doors 6pm / Show 8pm", "The Doors 8pm"])
    == ["18:00 18:00", "18:00 20:00", "20:00"]
}

test "a bad row is skipped, and a bad time or price is only ignored" {
  text = """
    title,venue,city,date,time,price
    ,Mohawk,Austin,2027-03-05,,
    Muse,Mohawk,,2027-03-05,,
    Muse,Mohawk,Austin,3/5/27,,
    Earth, Wind,Mohawk,Austin,2027-03-05,8pm,25
    Muse,Mohawk,Austin,2027-03-05,dusk,ask
    """
  contents = contents_of(text)
  expect contents.listings.map(listing => Int(listing.line)) == [6]
  expect contents.problems.map(each => "{each.line} {each.is_skipped} {each.message}") == [
    "2 true it has no title",
    "3 true it has no city",
    "4 true can't read the date \"3/5/27\"",
    "5 true it has 7 cells, and the header has 6",
    "6 false can't read the time \"dusk\"",
    "6 false can't read the price \"ask\"",
  ]
}

test "a second date that can't be used is only ignored" {
  (cell, shown) = each(("soon", "soon"), ("0000-01-01 01:00", "0000-01-01"))
  heading = each("new date", "old date")
  contents = contents_of("title,venue,city,date,{heading}\nMuse,Mohawk,Austin,2027-03-05,{cell}")
  expect contents.listings.map(listing => "{listing.night} {listing.former.size}")
    == ["2027-03-05 0"]
  expect contents.problems.map(each => "{each.is_skipped} {each.message}")
    == ["false can't read the date \"{shown}\""]
}

test "a feed that can't be made sense of is refused whole" {
  expect contents_of("") fails Unreadable { message: "there's no header row", .. }
  expect contents_of("title,venue,date\n") fails Unreadable {
    message: "there's no city column",
    ..,
  }

  expect contents_of("title,venue,city,date\n\"Muse,a,b,2027-03-05\n") fails Unreadable { .. }
}

test "a row whose time is only the doors may give its show's in the date or the title" {
  text = """
    title,venue,city,date,time
    Muse,Mohawk,Austin,2027-03-05T20:00,Doors 6pm
    Muse (8pm show),Mohawk,Austin,2027-03-05,Doors 6pm
    Muse,Mohawk,Austin,2027-03-05T18:00,Doors 6pm
    Muse,Mohawk,Austin,2027-03-05T20:00,6pm
    """
  expect contents_of(text).listings
      .map(each => ((each.doors else 0) / 60, (each.start else 0) / 60))
    == [(18, 20), (18, 20), (18, 18), (0, 18)]
}

test "only the time column shows that a feed uses the 24-hour clock" {
  late_show = "Muse,10:30,,"
  headings = "title,time,new date,price"
  expect times_in(headings, [late_show, "Muse 19:30,,,"])[0] == "22:30"
  expect times_in(headings, [late_show, "Muse,,2027-03-06T19:30,"])[0] == "22:30"
  expect times_in(headings, [late_show, "Muse,19.50,a,shifted,row"])[0] == "22:30"
  expect times_in(headings, [late_show, ",19:30,,"])[0] == "10:30"
}

type Style = bare | with_half | hours_24
type Hour = Int where 5 <= it <= 23
type Place = time | doors_and_show | title | date | new_date
data Written { hour: Hour, is_half_past: Bool, place: Place }

// Writes a time as a feed of that style would. One that leaves off "pm" still has to say "am".
fn written(hour: Int, minutes: Str, style: Style) -> Text {
  plain = "{(hour + 11) % 12 + 1}:{minutes}"
  match style {
    :hours_24 => "{hour.zero_pad(2)}:{minutes}"
    :bare if hour >= 12 => plain
    else => "{plain} {if hour < 12 { "am" } else { "pm" }}"
  }
}

test "every time is read as its feed meant it" (style: Style, rows: List<Written>) {
  var text = "venue,city,title,date,time,new date\n"
  for row in rows {
    minutes = if row.is_half_past { "30" } else { "00" }
    time = written(row.hour, minutes, style)
    in_date = "{row.hour}:{minutes}"
    text.add("Mohawk,Austin,")
    text.add(match row.place {
      :time => "Muse,2027-03-05,{time}\n"
      :doors_and_show =>
        "Muse,2027-03-05,Doors {written(row.hour - 1, "00", style)} / Show {time}\n"
      :title => "Muse ({time} show),2027-03-05\n"
      :date => "Muse,2027-03-05 {in_date}\n"
      :new_date => "Muse,2027-03-04,,2027-03-05 {in_date}\n"
    })
  }

  // The row that shows which clock the feed uses may be its last.
  text.add("Mohawk,Austin,Muse,2027-03-05,{written(20, "00", style)}\n")
  expect contents_of(text).listings.map(listing => listing.start else -1)
    == rows.map(row => row.hour * 60 + Int(row.is_half_past) * 30) + [20 * 60]
}

// Writes what became of a row for 8pm on March 5, and whether anything in it was reported.
fn fate_of(title: Str, status: Str, new_date: Str = "", old_date: Str = "") -> Text {
  contents = contents_of(
    "title,status,new date,old date,venue,city,date,time\n"
      + "\"{title}\",\"{status}\",{new_date},{old_date},Mohawk,Austin,2027-03-05,8pm"
  )
  [listing] = contents.listings else panic("the row is usable")
  time = when.clock_text(listing.start else panic("it has a time"))
  reported = if contents.problems.is_empty() { "" } else { " reported" }
  "{listing.status.name} {listing.night} {time}{reported}"
}

test "a row that says that it has moved isn't quietly counted on its old date" {
  expect fate_of("Muse", "rescheduled from March 5 to April 2") == "on 2027-04-02 20:00"
  expect fate_of("Muse", "moved to the 2nd of April at 10pm") == "on 2027-04-02 22:00"
  expect fate_of("Muse", "moved to 4/2") == "on 2027-03-05 20:00 reported"
  expect fate_of("Muse", "rescheduled - new date TBA") == "postponed 2027-03-05 20:00"
  expect fate_of("Muse", "postponed from March 5") == "postponed 2027-03-05 20:00"
  expect fate_of("Muse", "postponed", "TBA", "2027-02-05") == "postponed 2027-03-05 20:00"
}

test "a row that says that it's postponed and gives its old date is going ahead" {
  expect fate_of("Muse", "postponed", "", "2027-02-05") == "on 2027-03-05 20:00"
}

test "a new venue isn't taken for a date" {
  venue = each("the 9:30 Club", "40 Watt", "3TEN", "May Hall")
  expect fate_of("Muse", "moved to {venue}") == "on 2027-03-05 20:00"
}

// Each way to announce a new date, with _ in its place.
const announcements: List<Text> = [
  "moved to _",
  "POSTPONED until _",
  "postponed till _",
  "Rescheduled for _",
  "New date: _",
  "the new date is _",
  "moved from March 5 to _",
  "postponed from Fri, March 5th, 2027 until _",
]

test "however a new date is announced, it's followed, or else reported" {
  (date, expected) = each(
    ("April 2", "on 2027-04-02 20:00"),
    ("Friday the 2nd of April", "on 2027-04-02 20:00"),
    ("2 Apr 2028", "on 2028-04-02 20:00"),
    ("April 2 at 3 PM", "on 2027-04-02 15:00"),
    ("2027-04-02 at 10:30pm", "on 2027-04-02 22:30"),
    ("a date to be announced", "postponed 2027-03-05 20:00"),
    ("4/2", "2027-03-05 20:00 reported"),
    ("02.04.2027", "2027-03-05 20:00 reported"),
    ("April 31", "2027-03-05 20:00 reported"),
    ("2027-04-31", "2027-03-05 20:00 reported"),
  )
  notice = each(announcements).replace("_", date)

  // Without its date, a notice only calls the show off if it says "postponed".
  without_date = if notice.lower_ascii().contains("postponed") { "postponed" } else { "on" }
  whole = if expected.ends_with("reported") { "{without_date} {expected}" } else { "{expected}" }
  expect fate_of("Muse", notice) == whole
  expect fate_of("Muse ({notice})", "") == whole
}

// Writes the listing's night, and then each that it has left.
fn nights_in(headings: Str, cells: Str) -> Text {
  contents = contents_of("venue,city,{headings}\nMohawk,Austin,{cells}")
  [listing] = contents.listings else panic("the row is usable")
  ([listing.night] + listing.former.map(each => each.at.night)).map(night => "{night}").join(" ")
}

type Evening = Int where 17 * 60 <= it < 24 * 60
type SmallHours = Int where 24 * 60 < it < 29 * 60

test "a night that runs past midnight keeps its date, wherever its row gives the times" (
  opens: Evening,
  starts: SmallHours,
) {
  (doors, show) = (when.clock_text(opens), when.clock_text(starts))
  (headings, cells) = each(
    ("title,date,time", "Muse,2027-03-05,Doors {doors} / Show {show}"),
    ("title,date,doors,time", "Muse,2027-03-05,{doors},{show}"),
    ("title,date", "Muse (Doors {doors} / Show {show}),2027-03-05"),
    ("title,date,doors", "Muse ({show} show),2027-03-05,{doors}"),
    ("title,date,time", "Muse,2027-03-05T{doors},Doors {doors} / Show {show}"),
    // These give the date on which the show itself begins.
    ("title,date,time", "Muse,2027-03-06,{show}"),
    ("title,date,time", "Muse,2027-03-06,Doors 00:00 / Show {show}"),
    ("title,date,doors", "Muse,2027-03-06T{show},{doors}"),
  )
  expect nights_in(headings, cells) == "2027-03-05"

  both = "Muse,2027-03-05,Doors {doors} / Show {show}"
  other = each("2027-04-02", "2027-04-03T{show}")
  expect nights_in("title,date,time,new date", "{both},{other}") == "2027-04-02 2027-03-05"
  expect nights_in("title,date,time,old date", "{both},{other}") == "2027-03-05 2027-04-02"
}
