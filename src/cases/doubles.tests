// Cases for an editor's round: listing the doubles, and correcting them.
import server/scenarios
import ./command { expect_output }

// The feeds of an editor's round, in which four shows count twice.
const round_venue = """
  title,venue,city,date,time,price
  Glass Harbor,Moody Theater,Austin,2027-03-05,8pm,45 USD
  Twenty One Pilots,Germania Amphitheater,Austin,2027-03-06,8pm,80 USD
  Iron Owls,Warsaw,New York,2027-03-07,8pm,30 USD
  Muse,Mohawk,Austin,2027-03-08,9pm,60 USD
  Ana Ruiz,Elephant Room,Austin,2027-03-09,7pm,20 USD
  Paper Lanterns,Elephant Room,Austin,2027-03-09,8:30pm,10 USD
  """

const round_seller = """
  title,venue,city,date,time,price
  Glass Harbor,ACL Live,Austin,2027-03-05,7pm,40 USD
  21 Pilots,Germania Amphitheater,Austin,2027-03-06,7:30pm,75 USD
  Iron Owls,Warsaw,Brooklyn,2027-03-07,8pm,35 USD
  """

const round_bands = """
  title,venue,city,date,time,price
  Twenty One Pilots,Germania Amphitheater,Austin,2027-03-06,8pm,
  Luna Vega,Mohawk,Austin,2027-03-08,8pm,
  """

const round_fixes = """
  kind,name,for,city
  venue,ACL Live,Moody Theater,Austin
  act,21 Pilots,Twenty One Pilots,
  city,Brooklyn,New York,
  opener,Luna Vega,Muse,
  """

test "shows that differ in just their venue, act or city are listed as doubles" with scenarios {
  expected = """
    night,differs,show,city,venue,title,other_show,other_city,other_venue,other_title
    2027-03-05,venue,1,Austin,ACL Live,Glass Harbor,2,Austin,Moody Theater,Glass Harbor
    2027-03-06,act,3,Austin,Germania Amphitheater,21 Pilots,4,Austin,Germania Amphitheater,Twenty One Pilots
    2027-03-07,city,5,Brooklyn,Warsaw,Iron Owls,6,New York,Warsaw,Iron Owls
    2027-03-08,act,7,Austin,Mohawk,Luna Vega,8,Austin,Mohawk,Muse
    2027-03-09,act,9,Austin,Elephant Room,Ana Ruiz,10,Austin,Elephant Room,Paper Lanterns
    """
  expect_output(
    "--format doubles",
    [("venue.csv", round_venue), ("seller.csv", round_seller), ("bands.csv", round_bands)],
    expected,
  )
}

test "the doubles' header is printed even if the period has no pair" with scenarios {
  expect_output(
    "--format doubles --to 2027-03-04",
    [("venue.csv", round_venue)],
    "night,differs,show,city,venue,title,other_show,other_city,other_venue,other_title",
  )
}

test "once they're corrected, the four doubles count once each" with scenarios {
  expected = """
    show,night,time,city,venue,title,genre,price,feeds
    1,2027-03-05,20:00,Austin,Moody Theater,Glass Harbor,unknown,USD 40.00,seller / venue
    2,2027-03-06,20:00,Austin,Germania Amphitheater,Twenty One Pilots,unknown,USD 75.00,bands / seller / venue
    3,2027-03-07,20:00,New York,Warsaw,Iron Owls,unknown,USD 30.00,seller / venue
    4,2027-03-08,21:00,Austin,Mohawk,Muse,unknown,USD 60.00,bands / venue
    5,2027-03-09,19:00,Austin,Elephant Room,Ana Ruiz,unknown,USD 20.00,venue
    6,2027-03-09,20:30,Austin,Elephant Room,Paper Lanterns,unknown,USD 10.00,venue
    """
  expect_output(
    "--format shows",
    [
      ("venue.csv", round_venue),
      ("seller.csv", round_seller),
      ("bands.csv", round_bands),
      ("fixes.csv", round_fixes),
    ],
    expected,
  )
}

test "doubles go by the corrected shows that are counted in the period" with scenarios {
  a = """
    title,venue,city,date,time,status
    Muse,Mohawk,Austin,2027-03-04,8pm,
    Iron Owls,Mohawk,Austin,2027-03-04,9pm,
    Muse,Waterloo Records,Austin,2027-03-05,5pm,
    Muse,Mohawk,Austin,2027-03-05,6:31pm,
    Iron Owls,Mohawk,Austin,2027-03-05,7pm,canceled
    Cold Comet,TBA,Austin,2027-03-05,7:30pm,
    Muse,Granada Theater,Dallas,2027-03-05,7pm,
    Glass Harbor,Moody Theater,Austin,2027-03-06,8pm,
    Ana Ruiz,Elephant Room,Austin,2027-03-07,7pm,
    Ana Ruiz,Elephant Room,Austin,2027-03-07,10pm,
    """
  b = """
    title,venue,city,date,time,status
    Glass Harbor,ACL Live,Austin,2027-03-06,8pm,
    Paper Lanterns,The Elephant Room,Austin,2027-03-07,,
    """
  expected = """
    night,differs,show,city,venue,title,other_show,other_city,other_venue,other_title
    2027-03-07,act,9,Austin,The Elephant Room,Paper Lanterns,10,Austin,Elephant Room,Ana Ruiz
    2027-03-07,act,9,Austin,The Elephant Room,Paper Lanterns,11,Austin,Elephant Room,Ana Ruiz
    """
  expect_output(
    "--format doubles --from 2027-03-05",
    [("a.csv", a), ("b.csv", b), ("fixes.csv", round_fixes)],
    expected,
  )
}
