// Tries the command's options, formats and exit codes. The cases for its rules are in cases/.
import server/scenarios { CommandResult, run_command, start_command, write_file }
import ./cases/command { expect_output, expect_refusal, expect_result, refusal, with_files }

const venue_feed = """
  title,venue,city,date,time,genre,price
  The Night Hawks w/ Luna Vega,Mohawk,"Austin, TX",2027-03-05,8pm,Rock,$25
  Night Hawks Parking,Mohawk,"Austin, TX",2027-03-05,8pm,Rock,$10
  """

const band_feed = """
  artist,venue,city,date
  Luna Vega,The Mohawk,Austin,5 March 2027
  =Luna Vega,Trees,Dallas,6 March 2027
  """

fn with_tool(scene: fn()) {
  files = [("venue.csv", venue_feed), ("band.csv", band_feed), ("old/band.csv", band_feed)]
  with_files(files.map(x => (x.0, x.1.bytes)), scene)
}

// The second title is marked, so that a spreadsheet won't run it as a formula.
const listed = """
  feed,line,outcome,show,night,time,city,venue,title
  band,2,counted,1,2027-03-05,,Austin,The Mohawk,Luna Vega
  "band","3","counted","2","2027-03-06","","Dallas","Trees","'=Luna Vega"
  venue,2,counted,1,2027-03-05,20:00,Austin,Mohawk,The Night Hawks w/ Luna Vega
  venue,3,parking,,2027-03-05,20:00,Austin,Mohawk,Night Hawks Parking

  """

test "each listing's outcome is printed, in either order of the feeds" with scenarios {
  with_tool(() => {
    expect run_command("--format listings venue.csv band.csv") == CommandResult { stdout: listed }
    expect run_command("--format listings band.csv venue.csv") == CommandResult { stdout: listed }
  })
}

test "each show is printed once, with the feeds that list it" with scenarios {
  // The writer quotes a whole row if a spreadsheet might misread a sign in it.
  expected = """
    show,night,time,city,venue,title,genre,price,feeds
    "1","2027-03-05","20:00","Austin","Mohawk","The Night Hawks w/ Luna Vega","rock","$ 25.00","band / venue"

    """
  with_tool(() => {
    expect run_command("--format shows --to 2027-03-05 venue.csv band.csv")
      == CommandResult { stdout: expected }
  })
}

test "feeds with other headings, separators and currencies make one show" with scenarios {
  hall = """
    Artist;Venue;Town;Start Date;Doors;Openers;Min Price
    Muse;Lido;Berlin;5 March 2027;18:00;Luna Vega;20,50 €
    """
  seller = """
    event,venue,city,date,time,price,currency,original date
    Muse,Lido,Berlin,2027-04-02,20:00,25,EUR,2027-03-05
    Luna Vega,Lido,Berlin,2027-03-05,,30,USD,
    """
  expected = """
    show,night,time,city,venue,title,genre,price,feeds
    1,2027-04-02,20:00,Berlin,Lido,Muse,unknown,EUR 20.50 / USD 30.00,hall / seller
    """
  expect_output("--format shows", [("hall.csv", hall), ("seller.csv", seller)], expected)
}

test "feeds with one name go by their paths, and one file can't be two feeds" with scenarios {
  with_tool(() => {
    expect run_command("--format listings band.csv old/band.csv").stdout.contains("old/band.csv,2,")
    expect run_command("band.csv ./band.csv") == refusal("./band.csv is given twice")
  })
}

test "a bad row is reported, the rest is used, and the exit code is 1" with scenarios {
  with_tool(() => {
    write_file("bad.csv", "title,venue,city,date\nMuse,Trees,Dallas,soon\n")
    result = run_command("--format listings bad.csv band.csv")
    expect result.exit_code == 1 and result.stdout.contains("Dallas")
    expect result.stderr == "digest: bad, line 2: skipped the row: can't read the date \"soon\"\n"
  })
}

test "bad rows are skipped, and bad cells are left out of their rows" with scenarios {
  a = """
    title,venue,city,date,time,price
    Muse,Mohawk,Austin,03/05/2027,8pm,40 USD
    Earth, Wind and Fire,Mohawk,Austin,2027-03-06,8pm,50 USD
    Iron Owls,Mohawk,Austin,2027-03-07,dusk,15 USD
    Ana Ruiz,Mohawk,Austin,2027-03-08,8pm,ask
    Glass Harbor,Mohawk,Austin,2027-03-09,8pm,20 USD,,
    """
  stdout = """
    show,night,time,city,venue,title,genre,price,feeds
    1,2027-03-07,,Austin,Mohawk,Iron Owls,unknown,USD 15.00,a
    2,2027-03-08,20:00,Austin,Mohawk,Ana Ruiz,unknown,,a
    3,2027-03-09,20:00,Austin,Mohawk,Glass Harbor,unknown,USD 20.00,a

    """
  stderr = """
    digest: a, line 2: skipped the row: can't read the date "03/05/2027"
    digest: a, line 3: skipped the row: it has 7 cells, and the header has 6
    digest: a, line 4: ignored a cell: can't read the time "dusk"
    digest: a, line 5: ignored a cell: can't read the price "ask"

    """
  expect_result("--format shows", [("a.csv", a)], CommandResult { exit_code: 1, stdout, stderr })
}

test "a feed that can't be read stops the run" with scenarios {
  with_tool(() => {
    write_file("bad.csv", "title,venue,date\n")
    expect run_command("band.csv bad.csv") == refusal("bad: there's no city column")
    expect run_command("band.csv x") == refusal("\"x\": no such file or folder")
    expect run_command("").exit_code == 2
    expect run_command("--help").stdout.contains("usage")
  })
}

const example = embed "../example/feeds/"
const example_digest: [u8] = embed "../example/digest.txt"

test "the example's digest, in any order of its feeds" with scenarios {
  with_files(example, () => {
    for order in ["venues.csv promoter.csv bands.csv", "bands.csv venues.csv promoter.csv"] {
      expect run_command(order) == CommandResult { stdout: example_digest.utf8_lossy() }
    }
  })
}

test "the digest as text, for a period and with its lists cut short" with scenarios {
  club = """
    title,venue,city,date,time,genre,price
    Muse,Mohawk,Austin,2027-03-05,8pm,Rock,40 USD
    Iron Owls,Parish,Austin,2027-03-05,9pm,Rock,15 USD
    Muse Parking,Mohawk,Austin,2027-03-05,8pm,,5 USD
    Ana Ruiz,Elephant Room,Austin,2027-03-08,7pm,Jazz,Free
    Glass Harbor,Mohawk,Austin,2027-03-10,8pm,Folk,90 USD
    """
  band = """
    title,venue,city,date,time,genre,price
    MUSE,The Mohawk,Austin,2027-03-05,,,30 USD
    """
  expected = """
    CONCERT MARKET DIGEST, 2027-03-04 to 2027-03-09
    3 shows in 1 city, including 0 rescheduled.
    Not counted: 0 postponed with no new date, and 0 canceled.

      Listings           5
      merged into shows  4
      parking            1

      Feed  Listings  Shows  Only here  Bad rows
      club         4      3          2         0
      band         1      1          0         0

    AUSTIN: 3 shows, typically USD 22.50 (15 to 30)

      Genre  Shows  Crowded nights  Free  Typical price
      rock       2               1     0  USD 22.50 (15 to 30)
      jazz       1               0     1  -

      Week of     Shows  Genres
      2027-03-01      2  rock 2
      2027-03-08      1  jazz 1

      1 night is crowded, with 2 or more shows.
      Busiest nights  Shows  Crowded  Genres
      Fri 2027-03-05      2  yes      rock 2

      4 of 6 nights are empty.
      Longest gaps                      Nights
      Sat 2027-03-06 to Sun 2027-03-07       2
    """
  expect_output(
    "--from 2027-03-04 --to 2027-03-09 --crowded 2 --top 1",
    [("club.csv", club), ("band.csv", band)],
    expected,
  )
}

test "the digest as JSON, for a period" with scenarios {
  with_tool(() => {
    result =
      run_command("--format json --from 2027-03-04 --to 2027-03-05 --crowded 1 venue.csv band.csv")
    found = json.parse(result.stdout)
    expect found.at("shows").int() == 1 and found.at("listings").at("parking").int() == 1
    austin = found.at("cities").item(0)
    expect austin.at("nights").item(0).at("is_crowded").bool()
    expect austin.at("empty_nights").item(0).at("from").text() == "2027-03-04"
    expect austin.at("prices").item(0).at("typical").float() == 25.0
  })
}

test "a feed with no listings makes an empty digest" with scenarios {
  with_tool(() => {
    write_file("empty.csv", "title,venue,city,date\n")
    result = run_command("empty.csv")
    expect result.exit_code == 0 and result.stdout.contains("0 shows in 0 cities")
  })
}

test "options that make no sense are refused" with scenarios {
  with_tool(() => {
    options = each("--from 2027-03-06 --to 2027-03-05", "--crowded 0", "--to soon", "--format xml")
    result = run_command("{options} band.csv")
    expect result.exit_code == 2 and result.stdout.is_empty()
  })
}

test "a reader that goes away ends the tool with 141" with scenarios {
  with_tool(() => {
    process = start_command("band.csv")
    process.close_output()
    expect process.wait_for_exit(1m) == 141
  })
}

test "a circle of corrections stops the run, though it matches nothing" with scenarios {
  fixes = """
    kind,name,for
    venue,ACL Live,Moody Theater
    venue,Moody Theater,Block 21
    venue,Block 21,acl live
    """
  message = "fixes.csv, line 2, line 3, line 4: these go round in a circle"
  expect_refusal(each(Format.all).name, fixes, message)
}

test "corrections that can't be read stop the run" with scenarios {
  with_tool(() => {
    expect run_command("--corrections x band.csv") == refusal("\"x\": no such file or folder")
    expect run_command("--corrections venue.csv band.csv")
      == refusal("venue.csv, line 1: there's no \"kind\" column")
  })
}
