// Tries the command's options, formats and exit codes. The cases for its rules are in cases/.
import server/scenarios { CommandResult, run_command, start_command, write_file }
import ./cases/command { expect_output, expect_refusal, refusal, with_files }

const venue_feed = """
  title,venue,city,date,time,genre,price
  The Night Hawks w/ Luna Vega,Mohawk,"Austin, TX",2027-03-05,8pm,Rock,$25
  Night Hawks Parking,Mohawk,"Austin, TX",2027-03-05,8pm,Rock,$10
  """

const band_feed = """
  artist,venue,city,date
  Luna Vega,The Mohawk,Austin,5 March 2027
  =Luna Vega,Trees,Dallas,6 March 2027
  """

fn with_tool(scene: fn()) {
  files = [("venue.csv", venue_feed), ("band.csv", band_feed), ("old/band.csv", band_feed)]
  with_files(files.map(x => (x.0, x.1.bytes)), scene)
}

// The second title is marked, so that a spreadsheet won't run it as a formula.
const listed = """
  feed,line,outcome,show,night,time,city,venue,title
  band,2,counted,1,2027-03-05,,Austin,The Mohawk,Luna Vega
  "band","3","counted","2","2027-03-06","","Dallas","Trees","'=Luna Vega"
  venue,2,counted,1,2027-03-05,20:00,Austin,Mohawk,The Night Hawks w/ Luna Vega
  venue,3,parking,,2027-03-05,20:00,Austin,Mohawk,Night Hawks Parking

  """

test "each listing's outcome is printed, in either order of the feeds" with scenarios {
  with_tool(() => {
    expect run_command("--format listings venue.csv band.csv") == CommandResult { stdout: listed }
    expect run_command("--format listings band.csv venue.csv") == CommandResult { stdout: listed }
  })
}

test "each show is printed once, with the feeds that list it" with scenarios {
  // The writer quotes a whole row if a spreadsheet might misread a sign in it.
  expected = """
    show,night,time,city,venue,title,genre,price,feeds
    "1","2027-03-05","20:00","Austin","Mohawk","The Night Hawks w/ Luna Vega","rock","$ 25.00","band / venue"

    """
  with_tool(() => {
    expect run_command("--format shows --to 2027-03-05 venue.csv band.csv")
      == CommandResult { stdout: expected }
  })
}

test "feeds with one name go by their paths, and one file can't be two feeds" with scenarios {
  with_tool(() => {
    expect run_command("--format listings band.csv old/band.csv").stdout.contains("old/band.csv,2,")
    expect run_command("band.csv ./band.csv") == refusal("./band.csv is given twice")
  })
}

test "a bad row is reported, the rest is used, and the exit code is 1" with scenarios {
  with_tool(() => {
    write_file("bad.csv", "title,venue,city,date\nMuse,Trees,Dallas,soon\n")
    result = run_command("--format listings bad.csv band.csv")
    expect result.exit_code == 1 and result.stdout.contains("Dallas")
    expect result.stderr == "digest: bad, line 2: skipped the row: can't read the date \"soon\"\n"
  })
}

test "a feed that can't be read stops the run" with scenarios {
  with_tool(() => {
    write_file("bad.csv", "title,venue,date\n")
    expect run_command("band.csv bad.csv") == refusal("bad: there's no city column")
    expect run_command("band.csv x") == refusal("\"x\": no such file or folder")
    expect run_command("").exit_code == 2
    expect run_command("--help").stdout.contains("usage")
  })
}

const example = embed "../example/feeds/"
const example_digest: [u8] = embed "../example/digest.txt"

test "the example's digest, in any order of its feeds" with scenarios {
  with_files(example, () => {
    for order in ["venues.csv promoter.csv bands.csv", "bands.csv venues.csv promoter.csv"] {
      expect run_command(order) == CommandResult { stdout: example_digest.utf8_lossy() }
    }
  })
}

test "the digest as JSON, for a period" with scenarios {
  with_tool(() => {
    result =
      run_command("--format json --from 2027-03-04 --to 2027-03-05 --crowded 1 venue.csv band.csv")
    found = json.parse(result.stdout)
    expect found.at("shows").int() == 1 and found.at("listings").at("parking").int() == 1
    austin = found.at("cities").item(0)
    expect austin.at("nights").item(0).at("is_crowded").bool()
    expect austin.at("empty_nights").item(0).at("from").text() == "2027-03-04"
    expect austin.at("prices").item(0).at("typical").float() == 25.0
  })
}

test "a feed with no listings makes an empty digest" with scenarios {
  with_tool(() => {
    write_file("empty.csv", "title,venue,city,date\n")
    result = run_command("empty.csv")
    expect result.exit_code == 0 and result.stdout.contains("0 shows in 0 cities")
  })
}

test "options that make no sense are refused" with scenarios {
  with_tool(() => {
    options = each("--from 2027-03-06 --to 2027-03-05", "--crowded 0", "--to soon", "--format xml")
    result = run_command("{options} band.csv")
    expect result.exit_code == 2 and result.stdout.is_empty()
  })
}

test "a reader that goes away ends the tool with 141" with scenarios {
  with_tool(() => {
    process = start_command("band.csv")
    process.close_output()
    expect process.wait_for_exit(1m) == 141
  })
}

test "a circle of corrections stops the run, though it matches nothing" with scenarios {
  fixes = """
    kind,name,for
    venue,ACL Live,Moody Theater
    venue,Moody Theater,Block 21
    venue,Block 21,acl live
    """
  message = "fixes.csv, line 2, line 3, line 4: these go round in a circle"
  expect_refusal(each(Format.all).name, fixes, message)
}

test "corrections that can't be read stop the run" with scenarios {
  with_tool(() => {
    expect run_command("--corrections x band.csv") == refusal("\"x\": no such file or folder")
    expect run_command("--corrections venue.csv band.csv")
      == refusal("venue.csv, line 1: there's no \"kind\" column")
  })
}

const round = embed "../example/round/"
const readme: [u8] = embed "../README.md"

// Returns the indented block of README.md that begins with these words.
fn block_in_readme(start: Str) -> Text {
  rest = copy readme.utf8_lossy().cut_text("    {start}").1 else panic("README.md has that block")
  "{start}{rest.cut_text("\n\n").0.replace("\n    ", "\n")}\n"
}

test "the editor's round goes as README.md says" with scenarios {
  with_files(round, () => {
    expect run_command("--format doubles seller.csv venue.csv").stdout == block_in_readme("night,")
    write_file("fixes.csv", block_in_readme("kind,"))
    expect run_command("seller.csv venue.csv").stdout.contains("8 shows in 3 cities")
    expect run_command("--corrections fixes.csv seller.csv venue.csv").stdout
      .contains("4 shows in 2 cities")
  })
}

test "a row with a night corrects that night alone" with scenarios {
  seller = """
    title,venue,city,date,time,price
    Glass Harbor,Mohawk,Austin,2027-03-04,8pm,20 USD
    Muse,The Mohawk,Austin,2027-03-05,8pm,45 USD
    Iron Owls,Mohawk,Austin,2027-03-06,8pm,25 USD
    """
  promoter = """
    title,venue,city,date,time,price
    Muse,Emo's,Austin,2027-03-05,7:30pm,50 USD
    """
  fixes = """
    kind,name,for,city,night
    venue,Mohawk,Emo's,Austin,2027-03-05
    """
  expected = """
    show,night,time,city,venue,title,genre,price,feeds
    1,2027-03-04,20:00,Austin,Mohawk,Glass Harbor,unknown,USD 20.00,seller
    2,2027-03-05,20:00,Austin,Emo's,Muse,unknown,USD 45.00,promoter / seller
    3,2027-03-06,20:00,Austin,Mohawk,Iron Owls,unknown,USD 25.00,seller
    """
  expect_output(
    "--format shows",
    [("seller.csv", seller), ("promoter.csv", promoter), ("fixes.csv", fixes)],
    expected,
  )
}

test "a row with a night leaves another night's double" with scenarios {
  seller = """
    title,venue,city,date,time,price
    Muse,Mohawk,Austin,2027-03-05,8pm,
    Iron Owls,Mohawk,Austin,2027-03-06,8pm,
    """
  promoter = """
    title,venue,city,date,time,price
    Muse,Emo's,Austin,2027-03-05,8pm,
    Iron Owls,Emo's,Austin,2027-03-06,8pm,
    """
  fixes = """
    kind,name,for,city,night
    venue,Mohawk,Emo's,,2027-03-05
    """
  expected = """
    night,differs,show,city,venue,title,other_show,other_city,other_venue,other_title
    2027-03-06,venue,2,Austin,Emo's,Iron Owls,3,Austin,Mohawk,Iron Owls
    """
  expect_output(
    "--format doubles",
    [("seller.csv", seller), ("promoter.csv", promoter), ("fixes.csv", fixes)],
    expected,
  )
}

test "a row's night runs past midnight, and covers parking" with scenarios {
  seller = """
    title,venue,city,date,time,price
    Glass Harbor,Mohawk,Austin,2027-03-05,12:30am,
    Muse,Mohawk,Austin,2027-03-06,12:30am,
    Muse Parking,Mohawk,Austin,2027-03-05,11pm,5 USD
    Iron Owls,Mohawk,Buffalo,2027-03-05,8pm,
    """
  promoter = """
    title,venue,city,date,time,price
    Muse,Emo's,Austin,2027-03-05,11:30pm,
    """
  fixes = """
    kind,name,for,city,night
    venue,Mohawk,Emo's,Austin,2027-03-05
    """
  expected = """
    feed,line,outcome,show,night,time,city,venue,title
    promoter,2,counted,2,2027-03-05,23:30,Austin,Emo's,Muse
    seller,2,counted,1,2027-03-04,00:30,Austin,Mohawk,Glass Harbor
    seller,3,counted,2,2027-03-05,00:30,Austin,Emo's,Muse
    seller,4,parking,,2027-03-05,23:00,Austin,Emo's,Muse Parking
    seller,5,counted,3,2027-03-05,20:00,Buffalo,Mohawk,Iron Owls
    """
  expect_output(
    "--format listings",
    [("seller.csv", seller), ("promoter.csv", promoter), ("fixes.csv", fixes)],
    expected,
  )
}

test "a row with a night wins, and among those the city decides" with scenarios {
  seller = """
    title,venue,city,date,time,price
    Muse,Annex,Austin,2027-03-05,8pm,
    Iron Owls,Annex,Dallas,2027-03-05,8pm,
    Glass Harbor,Annex,Austin,2027-03-06,8pm,
    Ana Ruiz,Annex,Dallas,2027-03-06,8pm,
    """
  fixes = """
    kind,name,for,city,night
    venue,Annex,Moody Theater,Austin,
    venue,Annex,Paramount,,2027-03-05
    venue,Annex,Granada,Dallas,2027-03-05
    """
  expected = """
    show,night,time,city,venue,title,genre,price,feeds
    1,2027-03-05,20:00,Austin,Paramount,Muse,unknown,,seller
    2,2027-03-05,20:00,Dallas,Granada,Iron Owls,unknown,,seller
    3,2027-03-06,20:00,Austin,Moody Theater,Glass Harbor,unknown,,seller
    4,2027-03-06,20:00,Dallas,Annex,Ana Ruiz,unknown,,seller
    """
  expect_output("--format shows", [("seller.csv", seller), ("fixes.csv", fixes)], expected)
}

test "each step of a chain takes the row that wins on that night" with scenarios {
  seller = """
    title,venue,city,date,time,price
    Muse,Red River Stage,Austin,2027-03-05,8pm,
    Iron Owls,Red River Stage,Austin,2027-03-06,8pm,
    Glass Harbor,Mohawk,Austin,2027-03-07,8pm,
    """
  promoter = """
    title,venue,city,date,time,price
    Muse,Emo's,Austin,2027-03-05,8pm,
    Iron Owls,Emo's,Austin,2027-03-06,8pm,
    """
  fixes = """
    kind,name,for,city,night
    venue,Mohawk,Emo's,,2027-03-05
    venue,Emo's,Mohawk,,2027-03-06
    venue,Red River Stage,Mohawk,,
    venue,Mohawk,Antone's,,2027-03-07
    """
  expected = """
    show,night,time,city,venue,title,genre,price,feeds
    1,2027-03-05,20:00,Austin,Emo's,Muse,unknown,,promoter / seller
    2,2027-03-06,20:00,Austin,Mohawk,Iron Owls,unknown,,promoter / seller
    3,2027-03-07,20:00,Austin,Antone's,Glass Harbor,unknown,,seller
    """
  expect_output(
    "--format shows",
    [("seller.csv", seller), ("promoter.csv", promoter), ("fixes.csv", fixes)],
    expected,
  )
}

test "a bad night, or a circle on one night, stops the run" with scenarios {
  (rows, message) = each(
    (
      "venue,Mohawk,Emo's,Austin,2027-03-05\nvenue,Paramount,Antone's,Austin,2027-02-30",
      "line 3: the night \"2027-02-30\" isn't a date as YYYY-MM-DD",
    ),
    ("opener,Luna Vega,Muse,,2027-03-05", "line 2: only a venue can be limited to a night"),
    (
      "venue,Emo's,Mohawk,,\nvenue,Mohawk,Emo's,,2027-03-05",
      "line 2, line 3: these go round in a circle",
    ),
  )
  expect_refusal("text", "kind,name,for,city,night\n{rows}\n", "fixes.csv, {message}")
}

test "a postponed show counts once, and its old night's row renames no listing" with scenarios {
  a = """
    title,venue,city,date,time,new date
    Muse,Mohawk,Austin,2027-03-05,8pm,
    Muse Parking,Mohawk,Austin,2027-03-05,8pm,
    Muse,Emo's,Austin,2027-03-05,8pm,2027-04-02
    """
  fixes = "kind,name,for,night\nvenue,Mohawk,Emo's,2027-03-05"
  expected = """
    feed,line,outcome,show,night,time,city,venue,title
    a,2,counted,1,2027-04-02,20:00,Austin,Mohawk,Muse
    a,3,parking,,2027-03-05,20:00,Austin,Emo's,Muse Parking
    a,4,counted,1,2027-04-02,20:00,Austin,Emo's,Muse
    """
  expect_output("--format listings", [("a.csv", a), ("fixes.csv", fixes)], expected)
}

test "README.md's row with a night joins that night's double" with scenarios {
  feed = """
    title,venue,city,date
    Muse,Mohawk,Austin,2027-03-05
    Muse,Emo's,Austin,2027-03-05
    Muse,Mohawk,Austin,2027-03-06
    """
  expected = """
    show,night,time,city,venue,title,genre,price,feeds
    1,2027-03-05,,Austin,Emo's,Muse,unknown,,a
    2,2027-03-06,,Austin,Mohawk,Muse,unknown,,a
    """
  expect_output(
    "--format shows",
    [("a.csv", feed), ("fixes.csv", block_in_readme("kind,name,for,city,night"))],
    expected,
  )
}

test "a notice finds its set by an act's and a night's corrections" with scenarios {
  park = """
    title,venue,city,date,time
    Lolla: 21 Pilots,Mohawk,Austin,2027-03-05,7pm
    Lolla: Muse,Mohawk,Austin,2027-03-05,8pm
    """
  seller = """
    title,venue,city,date,time,status
    Lolla: Twenty One Pilots,Emo's,Austin,2027-03-05,8pm,moved to April 2
    """
  fixes = "kind,name,for,night\nact,21 Pilots,Twenty One Pilots,\nvenue,Mohawk,Emo's,2027-03-05"
  expected = """
    show,night,time,city,venue,title,genre,price,feeds
    1,2027-03-05,20:00,Austin,Emo's,Lolla: Muse,unknown,,park
    2,2027-04-02,20:00,Austin,Emo's,Lolla: 21 Pilots,unknown,,park / seller
    """
  expect_output(
    "--format shows",
    [("park.csv", park), ("seller.csv", seller), ("fixes.csv", fixes)],
    expected,
  )
}
