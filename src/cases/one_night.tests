// Cases for the corrections that are limited to one night.
import server/scenarios
import ./command { expect_output, expect_refusal }

test "a row with a night corrects that night alone" with scenarios {
  seller = """
    title,venue,city,date,time,price
    Glass Harbor,Mohawk,Austin,2027-03-04,8pm,20 USD
    Muse,The Mohawk,Austin,2027-03-05,8pm,45 USD
    Iron Owls,Mohawk,Austin,2027-03-06,8pm,25 USD
    """
  promoter = """
    title,venue,city,date,time,price
    Muse,Emo's,Austin,2027-03-05,7:30pm,50 USD
    """
  fixes = """
    kind,name,for,city,night
    venue,Mohawk,Emo's,Austin,2027-03-05
    """
  expected = """
    show,night,time,city,venue,title,genre,price,feeds
    1,2027-03-04,20:00,Austin,Mohawk,Glass Harbor,unknown,USD 20.00,seller
    2,2027-03-05,20:00,Austin,Emo's,Muse,unknown,USD 45.00,promoter / seller
    3,2027-03-06,20:00,Austin,Mohawk,Iron Owls,unknown,USD 25.00,seller
    """
  expect_output(
    "--format shows",
    [("seller.csv", seller), ("promoter.csv", promoter), ("fixes.csv", fixes)],
    expected,
  )
}

test "a row with a night leaves another night's double" with scenarios {
  seller = """
    title,venue,city,date,time,price
    Muse,Mohawk,Austin,2027-03-05,8pm,
    Iron Owls,Mohawk,Austin,2027-03-06,8pm,
    """
  promoter = """
    title,venue,city,date,time,price
    Muse,Emo's,Austin,2027-03-05,8pm,
    Iron Owls,Emo's,Austin,2027-03-06,8pm,
    """
  fixes = """
    kind,name,for,city,night
    venue,Mohawk,Emo's,,2027-03-05
    """
  expected = """
    night,differs,show,city,venue,title,other_show,other_city,other_venue,other_title
    2027-03-06,venue,2,Austin,Emo's,Iron Owls,3,Austin,Mohawk,Iron Owls
    """
  expect_output(
    "--format doubles",
    [("seller.csv", seller), ("promoter.csv", promoter), ("fixes.csv", fixes)],
    expected,
  )
}

test "a row's night runs past midnight, and covers parking" with scenarios {
  seller = """
    title,venue,city,date,time,price
    Glass Harbor,Mohawk,Austin,2027-03-05,12:30am,
    Muse,Mohawk,Austin,2027-03-06,12:30am,
    Muse Parking,Mohawk,Austin,2027-03-05,11pm,5 USD
    Iron Owls,Mohawk,Buffalo,2027-03-05,8pm,
    """
  promoter = """
    title,venue,city,date,time,price
    Muse,Emo's,Austin,2027-03-05,11:30pm,
    """
  fixes = """
    kind,name,for,city,night
    venue,Mohawk,Emo's,Austin,2027-03-05
    """
  expected = """
    feed,line,outcome,show,night,time,city,venue,title
    promoter,2,counted,2,2027-03-05,23:30,Austin,Emo's,Muse
    seller,2,counted,1,2027-03-04,00:30,Austin,Mohawk,Glass Harbor
    seller,3,counted,2,2027-03-05,00:30,Austin,Emo's,Muse
    seller,4,parking,,2027-03-05,23:00,Austin,Emo's,Muse Parking
    seller,5,counted,3,2027-03-05,20:00,Buffalo,Mohawk,Iron Owls
    """
  expect_output(
    "--format listings",
    [("seller.csv", seller), ("promoter.csv", promoter), ("fixes.csv", fixes)],
    expected,
  )
}

test "a row with a night wins, and among those the city decides" with scenarios {
  seller = """
    title,venue,city,date,time,price
    Muse,Annex,Austin,2027-03-05,8pm,
    Iron Owls,Annex,Dallas,2027-03-05,8pm,
    Glass Harbor,Annex,Austin,2027-03-06,8pm,
    Ana Ruiz,Annex,Dallas,2027-03-06,8pm,
    """
  fixes = """
    kind,name,for,city,night
    venue,Annex,Moody Theater,Austin,
    venue,Annex,Paramount,,2027-03-05
    venue,Annex,Granada,Dallas,2027-03-05
    """
  expected = """
    show,night,time,city,venue,title,genre,price,feeds
    1,2027-03-05,20:00,Austin,Paramount,Muse,unknown,,seller
    2,2027-03-05,20:00,Dallas,Granada,Iron Owls,unknown,,seller
    3,2027-03-06,20:00,Austin,Moody Theater,Glass Harbor,unknown,,seller
    4,2027-03-06,20:00,Dallas,Annex,Ana Ruiz,unknown,,seller
    """
  expect_output("--format shows", [("seller.csv", seller), ("fixes.csv", fixes)], expected)
}

test "each step of a chain takes the row that wins on that night" with scenarios {
  seller = """
    title,venue,city,date,time,price
    Muse,Red River Stage,Austin,2027-03-05,8pm,
    Iron Owls,Red River Stage,Austin,2027-03-06,8pm,
    Glass Harbor,Mohawk,Austin,2027-03-07,8pm,
    """
  promoter = """
    title,venue,city,date,time,price
    Muse,Emo's,Austin,2027-03-05,8pm,
    Iron Owls,Emo's,Austin,2027-03-06,8pm,
    """
  fixes = """
    kind,name,for,city,night
    venue,Mohawk,Emo's,,2027-03-05
    venue,Emo's,Mohawk,,2027-03-06
    venue,Red River Stage,Mohawk,,
    venue,Mohawk,Antone's,,2027-03-07
    """
  expected = """
    show,night,time,city,venue,title,genre,price,feeds
    1,2027-03-05,20:00,Austin,Emo's,Muse,unknown,,promoter / seller
    2,2027-03-06,20:00,Austin,Mohawk,Iron Owls,unknown,,promoter / seller
    3,2027-03-07,20:00,Austin,Antone's,Glass Harbor,unknown,,seller
    """
  expect_output(
    "--format shows",
    [("seller.csv", seller), ("promoter.csv", promoter), ("fixes.csv", fixes)],
    expected,
  )
}

test "a postponed show counts once, and its old night's row renames no listing" with scenarios {
  a = """
    title,venue,city,date,time,new date
    Muse,Mohawk,Austin,2027-03-05,8pm,
    Muse Parking,Mohawk,Austin,2027-03-05,8pm,
    Muse,Emo's,Austin,2027-03-05,8pm,2027-04-02
    """
  fixes = "kind,name,for,night\nvenue,Mohawk,Emo's,2027-03-05"
  expected = """
    feed,line,outcome,show,night,time,city,venue,title
    a,2,counted,1,2027-04-02,20:00,Austin,Mohawk,Muse
    a,3,parking,,2027-03-05,20:00,Austin,Emo's,Muse Parking
    a,4,counted,1,2027-04-02,20:00,Austin,Emo's,Muse
    """
  expect_output("--format listings", [("a.csv", a), ("fixes.csv", fixes)], expected)
}

test "a notice finds its set by an act's and a night's corrections" with scenarios {
  park = """
    title,venue,city,date,time
    Lolla: 21 Pilots,Mohawk,Austin,2027-03-05,7pm
    Lolla: Muse,Mohawk,Austin,2027-03-05,8pm
    """
  seller = """
    title,venue,city,date,time,status
    Lolla: Twenty One Pilots,Emo's,Austin,2027-03-05,8pm,moved to April 2
    """
  fixes = "kind,name,for,night\nact,21 Pilots,Twenty One Pilots,\nvenue,Mohawk,Emo's,2027-03-05"
  expected = """
    show,night,time,city,venue,title,genre,price,feeds
    1,2027-03-05,20:00,Austin,Emo's,Lolla: Muse,unknown,,park
    2,2027-04-02,20:00,Austin,Emo's,Lolla: 21 Pilots,unknown,,park / seller
    """
  expect_output(
    "--format shows",
    [("park.csv", park), ("seller.csv", seller), ("fixes.csv", fixes)],
    expected,
  )
}

test "a bad night, or a circle on one night, stops the run" with scenarios {
  (rows, message) = each(
    (
      "venue,Mohawk,Emo's,Austin,2027-03-05\nvenue,Paramount,Antone's,Austin,2027-02-30",
      "line 3: the night \"2027-02-30\" isn't a date as YYYY-MM-DD",
    ),
    ("opener,Luna Vega,Muse,,2027-03-05", "line 2: only a venue can be limited to a night"),
    (
      "venue,Emo's,Mohawk,,\nvenue,Mohawk,Emo's,,2027-03-05",
      "line 2, line 3: these go round in a circle",
    ),
  )
  expect_refusal("text", "kind,name,for,city,night\n{rows}\n", "fixes.csv, {message}")
}

test "a notice with only the doors finds its set at that night's venue" with scenarios {
  club = """
    title,venue,city,date,time,status
    Summer Series: Iron Owls,Mohawk,Austin,2027-03-05,7pm,
    Summer Series: Muse,Mohawk,Austin,2027-03-05,8pm,
    Iron Owls Parking,Mohawk,Austin,2027-03-05,7pm,
    """
  seller = """
    title,venue,city,date,time,status
    Iron Owls,Emo's,Austin,2027-03-05,Doors 6pm,moved to April 2
    """
  fixes = """
    kind,name,for,city,night
    venue,Mohawk,Emo's,Austin,2027-03-05
    """
  expected = """
    feed,line,outcome,show,night,time,city,venue,title
    club,2,counted,2,2027-04-02,19:00,Austin,Mohawk,Summer Series: Iron Owls
    club,3,counted,1,2027-03-05,20:00,Austin,Emo's,Summer Series: Muse
    club,4,parking,,2027-03-05,19:00,Austin,Emo's,Iron Owls Parking
    seller,2,counted,2,2027-04-02,19:00,Austin,Emo's,Iron Owls
    """
  expect_output(
    "--format listings",
    [("club.csv", club), ("seller.csv", seller), ("fixes.csv", fixes)],
    expected,
  )
}
