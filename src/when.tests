fn stamp(text: Str) -> Text {
  found = parse_stamp(text) else return "refused"
  at = night_of(found, found.times()) else return "refused"
  if at.start is some(start) { "{at.night} {clock_text(start)}" } else { "{at.night}" }
}

test stamp {
  "2027-03-05"                => "2027-03-05"
  "2027/3/5"                  => "2027-03-05"
  "Fri, March 5th, 2027"      => "2027-03-05"
  "5 Sept 2027"               => "2027-09-05"
  "2027-03-05 8:30 PM"        => "2027-03-05 20:30"
  "2027-03-05T20:00:00-06:00" => "2027-03-05 20:00"
  "2027-03-05T20:00:00+00:00" => "2027-03-05 20:00"
  "2027-03-05T10:30"          => "2027-03-05 10:30"
  "2027-03-05T00:00:00"       => "2027-03-05"
  "2027-03-06T00:30"          => "2027-03-05 00:30"
  "2027-03-05T20:00:00Z"      => "refused"
  "03/05/2027"                => "refused"
  "2027-02-30"                => "refused"
  "March 5"                   => "refused"
  "0000-01-01 01:00"          => "refused"
  ""                          => "refused"
}

fn start_of(text: Str, dial: Dial) -> ClockTime? { parse_times(text, dial)?.start }

fn clock(text: Str) -> Text {
  minute = start_of(text, :in_12_hour_feed) else return "refused"
  "{minute / 60}:{(minute % 60).zero_pad(2)}"
}

test clock {
  "20:00"                  => "20:00"
  "20:00:00"               => "20:00"
  "20h30"                  => "20:30"
  "8pm"                    => "20:00"
  "8.30 P.M."              => "20:30"
  "12 pm"                  => "12:00"
  "12:15am"                => "0:15"
  "Midnight"               => "0:00"
  "Doors 7 PM / Show 8 PM" => "20:00"
  "Show: 8pm (doors 7pm)"  => "20:00"
  "Doors at 7pm"           => "19:00"
  "8pm - 11pm"             => "20:00"
  "8:00"                   => "20:00"
  "08:00"                  => "8:00"
  "10:00"                  => "22:00"
  "11:59"                  => "23:59"
  "12:00"                  => "12:00"
  "10:30am"                => "10:30"
  "10:00 - 11:30am"        => "10:00"
  "9:00 - 11:00am"         => "9:00"
  "07:30 - 10:00 PM"       => "19:30"
  "10:30 - 1am"            => "22:30"
  "10:30 - 12:00"          => "22:30"
  "1h30"                   => "1:30"
  "8"                      => "refused"
  "7pm & 10pm"             => "refused"
  "25:00"                  => "refused"
  "20:60"                  => "refused"
  "13pm"                   => "refused"
}

test uses_24_hours {
  "13:00"                  => true
  "23:59:00"               => true
  "20h30"                  => true
  "08:00"                  => true
  "00:30"                  => true
  "Doors 19:00 / Show 8pm" => true
  "10:30 show [09:30]"     => true
  "10:30–14:00"            => true
  "19:00 & 21:00"          => true
  "12:59"                  => false
  "8:00"                   => false
  "10:05:00"               => false
  "08:00 P.M."             => false
  "24:00"                  => false
  "8pm (18+)"              => false
}

test "a feed that uses the 24-hour clock still means the evening by 8:00" {
  expect start_of("8:00", :in_24_hour_feed) == 20 * 60
}

// Writes the doors, and then the start.
fn doors(text: Str) -> Text {
  times = parse_times(text, :in_12_hour_feed) else return "refused"
  opens = times.doors.map(clock => clock_text(minute_of_night(clock))) else "-"
  "{opens} {times.start / 60}:{(times.start % 60).zero_pad(2)}"
}

test doors {
  "8pm"                                      => "- 20:00"
  "Doors 6pm"                                => "18:00 18:00"
  "6pm doors"                                => "18:00 18:00"
  "Doors 6 P.M. / Show 8 P.M."               => "18:00 20:00"
  "Door: 6:00 Show: 8:00"                    => "18:00 20:00"
  "Doors open at 6pm, support 7pm, show 8pm" => "18:00 20:00"
  "6pm door / show 8pm"                      => "18:00 20:00"
  "6pm door"                                 => "refused"
  "6pm doors / show 8pm"                     => "18:00 20:00"
  "Show: 8pm (doors 6pm)"                    => "18:00 20:00"
  "8pm (doors 6pm)"                          => "18:00 20:00"
  "Doors 11pm / Show midnight"               => "23:00 0:00"
  "8pm (doors TBA)"                          => "- 20:00"
  "Doors 8pm / Show 8pm"                     => "- 20:00"
  "Doors 9pm / Show 8pm"                     => "- 20:00"
  "9pm show"                                 => "- 21:00"
  "9pm show 7pm doors"                       => "19:00 21:00"
  "9pm (7pm doors)"                          => "19:00 21:00"
  "9pm show (doors TBA)"                     => "- 21:00"
  "9pm - 11pm show, 7pm doors open"          => "19:00 21:00"
  "Doors (7pm) / Show (9pm)"                 => "19:00 21:00"
  "7pm / 10pm show"                          => "refused"
  "7pm show, 10pm show"                      => "refused"
  "Doors 7pm / Show"                         => "refused"
}

test "midnight ends its own date, and sorts after the evening" {
  date = Date.of(2027, 3, 5) else panic("that's a date")
  expect night_of(Stamp { date, clock: none }, Times { start: 0 })
    == When { night: date, start: 24 * 60 }
}

test "every date and time that's printed reads back" (date: Date, start: Minute) {
  expect parse_stamp("{date}") == Stamp { date, clock: none }
  expect start_of(clock_text(start), :in_24_hour_feed) == start % minutes_per_day
}

test "no text makes a reader panic" (text: Text) {
  _ = parse_stamp(text)
  _ = parse_stamp("2027-03-0{text}")
  _ = uses_24_hours(text)
  _ = parse_times(text, :in_12_hour_feed)
  _ = parse_times("Doors {text} / Show 8pm", :in_12_hour_feed)
}

type Length = Int where 1 <= it < 12 * 60

fn on_dial(minute: Int, hour_digits: Size) -> Text {
  "{((minute / 60 + 11) % 12 + 1).zero_pad(hour_digits)}:{(minute % 60).zero_pad(2)}"
}

test "a range is read as it was meant, if its end has an am or pm" (
  start: ClockTime,
  length: Length,
  dial: Dial,
) {
  end = (start + length) % minutes_per_day
  hour_digits = each(1, 2)
  half = if end < 12 * 60 { "am" } else { "pm" }
  expect start_of("{on_dial(start, hour_digits)} - {on_dial(end, hour_digits)}{half}", dial)
    == start
}

type Wait = Int where 1 <= it <= 180

// The ways to write a time with its word, that leave nothing to guess.
fn labeled(word: Str, start: Minute) -> List<Text> {
  clock = start % minutes_per_day
  (half, dotted) = if clock < 12 * 60 { ("am", "A.M.") } else { ("pm", "P.M.") }
  var times: List<Text> = ["{on_dial(clock, 1)}{half}", "{on_dial(clock, 1)} {dotted}"]
  if clock >= 12 * 60 { times.push(clock_text(start)) }
  times.flat_map(time => ["{word} {time}", "{word}: {time}", "{time} {word}", "{time} ({word})"])
}

test "the show and the doors keep their own times, however a cell lays them out" (
  doors: Minute,
  wait: Wait,
  dial: Dial,
) {
  start = Minute.of(doors + wait) else return
  expected = Times { start: start % minutes_per_day, doors: doors % minutes_per_day }
  for show in labeled("Show", start) {
    for opening in labeled("doors", doors) {
      for (a, b) in [(show, opening), (opening, show)] {
        for cell in ["{a}, {b}", "{a} / {b}", "{a}/{b}", "{a} ({b})", "{a} [{b}]", "({a}) {b}"] {
          expect (cell, parse_times(cell, dial)) == (cell, some(expected))
        }
      }
    }
  }
}
