// Cases for times, doors and the night that a show is on.
import server/scenarios
import ./command { expect_output }

test "a listing at the time of another's doors is the same show" with scenarios {
  venue = """
    title,venue,city,date,time,price
    Muse,Moody Center,Austin,2027-03-05,Doors 6pm / Show 8pm,60 USD
    """
  promoter = """
    title,venue,city,date,time,price
    Muse,Moody Center,Austin,2027-03-05,6pm,55 USD
    """
  band = """
    title,venue,city,date,time,price
    Muse,Moody Center,Austin,2027-03-05,18:00,
    """
  expected = """
    show,night,time,city,venue,title,genre,price,feeds
    1,2027-03-05,20:00,Austin,Moody Center,Muse,unknown,USD 55.00,band / promoter / venue
    """
  expect_output(
    "--format shows",
    [("venue.csv", venue), ("promoter.csv", promoter), ("band.csv", band)],
    expected,
  )
}

test "a listing with only its doors is the next show" with scenarios {
  venue = """
    title,venue,city,date,time,price
    Muse,Moody Center,Austin,2027-03-05,Doors 6pm,60 USD
    Ana Ruiz,Elephant Room,Austin,2027-03-06,Doors 9pm,12 USD
    """
  band = """
    title,venue,city,date,time,price
    Muse,Moody Center,Austin,2027-03-05,8pm,
    Ana Ruiz,Elephant Room,Austin,2027-03-06,8pm,20 USD
    Ana Ruiz,Elephant Room,Austin,2027-03-06,10:30pm,18 USD
    """
  expected = """
    show,night,time,city,venue,title,genre,price,feeds
    1,2027-03-05,20:00,Austin,Moody Center,Muse,unknown,USD 60.00,band / venue
    2,2027-03-06,20:00,Austin,Elephant Room,Ana Ruiz,unknown,USD 20.00,band
    3,2027-03-06,22:30,Austin,Elephant Room,Ana Ruiz,unknown,USD 12.00,band / venue
    """
  expect_output("--format shows", [("venue.csv", venue), ("band.csv", band)], expected)
}

test "doors don't join two performances that one feed lists" with scenarios {
  venue = """
    title,venue,city,date,time,price
    Ana Ruiz,Elephant Room,Austin,2027-03-05,6pm,20 USD
    Ana Ruiz,Elephant Room,Austin,2027-03-05,8pm,25 USD
    """
  band = """
    title,venue,city,date,time,price
    Ana Ruiz,Elephant Room,Austin,2027-03-05,Doors 6pm / Show 8pm,
    """
  expected = """
    show,night,time,city,venue,title,genre,price,feeds
    1,2027-03-05,18:00,Austin,Elephant Room,Ana Ruiz,unknown,USD 20.00,venue
    2,2027-03-05,20:00,Austin,Elephant Room,Ana Ruiz,unknown,USD 25.00,band / venue
    """
  expect_output("--format shows", [("venue.csv", venue), ("band.csv", band)], expected)
}

test "the show and the doors may follow their times" with scenarios {
  club = """
    title,venue,city,date,time,status
    Muse,Mohawk,Austin,2027-03-05,"9pm show, 7pm doors",
    Iron Owls,Mohawk,Austin,2027-03-06,"9pm show / 7pm doors",
    Ana Ruiz,Mohawk,Austin,2027-03-07,"9pm show (7pm doors)",
    Glass Harbor,Mohawk,Austin,2027-03-08,"7pm doors, 9pm show",
    """
  seller = """
    title,venue,city,date,time,status
    Muse,Mohawk,Austin,2027-03-05,9pm,
    Iron Owls,Mohawk,Austin,2027-03-06,7pm,
    Ana Ruiz,Mohawk,Austin,2027-03-07,9pm,
    Glass Harbor,Mohawk,Austin,2027-03-08,7pm,
    """
  expected = """
    show,night,time,city,venue,title,genre,price,feeds
    1,2027-03-05,21:00,Austin,Mohawk,Muse,unknown,,club / seller
    2,2027-03-06,21:00,Austin,Mohawk,Iron Owls,unknown,,club / seller
    3,2027-03-07,21:00,Austin,Mohawk,Ana Ruiz,unknown,,club / seller
    4,2027-03-08,21:00,Austin,Mohawk,Glass Harbor,unknown,,club / seller
    """
  expect_output("--format shows", [("club.csv", club), ("seller.csv", seller)], expected)
}

test "10:30 is in the evening, unless its feed uses the 24-hour clock" with scenarios {
  venue = """
    title,venue,city,date,time,price
    Ana Ruiz,Elephant Room,Austin,2027-03-05,8:00,20 USD
    Ana Ruiz,Elephant Room,Austin,2027-03-05,10:30,18 USD
    """
  band = """
    title,venue,city,date,time,price
    Ana Ruiz,Elephant Room,Austin,2027-03-05,8pm,
    Ana Ruiz,Elephant Room,Austin,2027-03-05,10:30pm,
    """
  hall = """
    title,venue,city,date,time,price
    Paper Lanterns,Bates Hall,Austin,2027-03-06,10:30,5 USD
    Iron Owls,Bates Hall,Austin,2027-03-07,19:30,15 USD
    """
  expected = """
    show,night,time,city,venue,title,genre,price,feeds
    1,2027-03-05,20:00,Austin,Elephant Room,Ana Ruiz,unknown,USD 20.00,band / venue
    2,2027-03-05,22:30,Austin,Elephant Room,Ana Ruiz,unknown,USD 18.00,band / venue
    3,2027-03-06,10:30,Austin,Bates Hall,Paper Lanterns,unknown,USD 5.00,hall
    4,2027-03-07,19:30,Austin,Bates Hall,Iron Owls,unknown,USD 15.00,hall
    """
  expect_output(
    "--format shows",
    [("venue.csv", venue), ("band.csv", band), ("hall.csv", hall)],
    expected,
  )
}

test "a show after midnight is on the date of its doors" with scenarios {
  venue = """
    title,venue,city,date,time,price
    DJ Koze,Kingdom,Austin,2027-03-05,Doors 11pm / Show 12:30am,30 USD
    Iron Owls,Kingdom,Austin,2027-03-13,12:30am,10 USD
    """
  promoter = """
    title,venue,city,date,time,price
    DJ Koze,Kingdom,Austin,2027-03-05,11pm,25 USD
    """
  expected = """
    show,night,time,city,venue,title,genre,price,feeds
    1,2027-03-05,00:30,Austin,Kingdom,DJ Koze,unknown,USD 25.00,promoter / venue
    2,2027-03-12,00:30,Austin,Kingdom,Iron Owls,unknown,USD 10.00,venue
    """
  expect_output("--format shows", [("venue.csv", venue), ("promoter.csv", promoter)], expected)
}

test "a time may have one door, the support's time or a range" with scenarios {
  club = """
    title,venue,city,date,time
    Muse,Mohawk,Austin,2027-03-05,6pm door / show 9pm
    Iron Owls,Mohawk,Austin,2027-03-06,"Doors open at 6pm, support 7pm, show 8pm"
    Ana Ruiz,Mohawk,Austin,2027-03-07,9pm (7pm doors)
    Paper Lanterns,Mohawk,Austin,2027-03-08,10:00 - 11:30am
    """
  seller = """
    title,venue,city,date,time
    Muse,Mohawk,Austin,2027-03-05,6pm
    Iron Owls,Mohawk,Austin,2027-03-06,6pm
    Ana Ruiz,Mohawk,Austin,2027-03-07,7pm
    Paper Lanterns,Mohawk,Austin,2027-03-08,10am
    """
  expected = """
    show,night,time,city,venue,title,genre,price,feeds
    1,2027-03-05,21:00,Austin,Mohawk,Muse,unknown,,club / seller
    2,2027-03-06,20:00,Austin,Mohawk,Iron Owls,unknown,,club / seller
    3,2027-03-07,21:00,Austin,Mohawk,Ana Ruiz,unknown,,club / seller
    4,2027-03-08,10:00,Austin,Mohawk,Paper Lanterns,unknown,,club / seller
    """
  expect_output("--format shows", [("club.csv", club), ("seller.csv", seller)], expected)
}
