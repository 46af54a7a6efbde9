// The listing's own date is 2027-11-05.
fn notice(title: Str, status: Str) -> Text {
  found = parse(title, status, Date.of(2027, 11, 5) else panic("that's a date"))
  from = found.from.map(at => " from {at.date}") else ""
  to = found.to.map(at => " to {at.date}") else ""
  "{found.status.name}{from}{to}"
}

test notice {
  "Muse", "on sale"                           => "on"
  "Muse", "Rescheduled"                       => "on"
  "Cancel Culture", "sold out"                => "on"
  "CANCELLED: Muse", ""                       => "canceled"
  "Muse", "EventCancelled"                    => "canceled"
  "Muse", "postponed"                         => "postponed"
  "Muse (rescheduled to TBA)", ""             => "postponed"
  "Muse - moved to Antone's", ""              => "on"
  "Muse - postponed to 2027-12-01", ""        => "postponed to 2027-12-01"
  "Muse", "Moved to Sat, Feb 5"               => "on to 2028-02-05"
  "Muse (moved to October 30)", ""            => "on to 2027-10-30"
  "Muse (Postponed from 4 December 2026)", "" => "on from 2026-12-04"
  "Muse (rescheduled from March 5)", ""       => "on from 2027-03-05"
  "Muse (rescheduled from December 24)", ""   => "on from 2026-12-24"
}

test "no title or date makes the reader panic" (title: Text, date: Date) {
  _ = parse("moved to {title}", "originally March 5", date)
}
