// Cases for what's an extra, and for the remarks that only look like one.
import server/scenarios
import ./command { expect_output }

test "a seller's extras add no show, and don't set the title or the price" with scenarios {
  venue = """
    title,venue,city,date,time,price
    Muse,Moody Center,Austin,2027-03-05,8pm,60 USD
    Bach Cello Suites,Bates Hall,Austin,2027-03-06,7pm,30 USD
    """
  seller = """
    title,venue,city,date,time,price
    Food & Beverage Voucher - Muse,Moody Center,Austin,2027-03-05,8pm,15 USD
    Muse Premium Seating,Moody Center,Austin,2027-03-05,8pm,250 USD
    Muse - Suites,Moody Center,Austin,2027-03-05,5pm,900 USD
    Muse Pre-Show Party,Moody Center,Austin,2027-03-05,3pm,40 USD
    Blanket Rental: Muse,Moody Center,Austin,2027-03-05,8pm,10 USD
    """
  expected = """
    show,night,time,city,venue,title,genre,price,feeds
    1,2027-03-05,20:00,Austin,Moody Center,Muse,unknown,USD 60.00,venue
    2,2027-03-06,19:00,Austin,Bates Hall,Bach Cello Suites,unknown,USD 30.00,venue
    """
  expect_output("--format shows", [("venue.csv", venue), ("seller.csv", seller)], expected)
}

test "a concert that says VIP tickets or parking are available is counted" with scenarios {
  venue = """
    title,venue,city,date,time,price
    Muse (GA & VIP tickets available),Moody Center,Austin,2027-03-05,8pm,60 USD
    Muse Parking Pass (few available),Moody Center,Austin,2027-03-05,8pm,20 USD
    Muse VIP Package,Moody Center,Austin,2027-03-05,8pm,200 USD
    Iron Owls (parking available),Mohawk,Austin,2027-03-06,9pm,15 USD
    """
  expected = """
    feed,line,outcome,show,night,time,city,venue,title
    venue,2,counted,1,2027-03-05,20:00,Austin,Moody Center,Muse (GA & VIP tickets available)
    venue,3,parking,,2027-03-05,20:00,Austin,Moody Center,Muse Parking Pass (few available)
    venue,4,upgrade,,2027-03-05,20:00,Austin,Moody Center,Muse VIP Package
    venue,5,counted,2,2027-03-06,21:00,Austin,Mohawk,Iron Owls (parking available)
    """
  expect_output("--format listings", [("venue.csv", venue)], expected)
}

test "a remark on parking, age, what's sold out or the support act loses no concert"
    with scenarios {
  venue = """
    title,venue,city,date,time,status
    Muse (parking not included),Mohawk,Austin,2027-03-01,8pm,
    Muse (VIP sold out),Mohawk,Austin,2027-03-02,8pm,
    Muse (no admission under 18),Mohawk,Austin,2027-03-03,8pm,
    Muse (support act cancelled),Mohawk,Austin,2027-03-04,8pm,
    Muse VIP Package (sold out),Mohawk,Austin,2027-03-05,8pm,
    Muse (ticket not included),Mohawk,Austin,2027-03-06,8pm,
    Muse Meet & Greet (parking not included),Mohawk,Austin,2027-03-07,8pm,
    CANCELED: Muse (opener canceled),Mohawk,Austin,2027-03-08,8pm,
    """
  expected = """
    feed,line,outcome,show,night,time,city,venue,title
    venue,2,counted,1,2027-03-01,20:00,Austin,Mohawk,Muse (parking not included)
    venue,3,counted,2,2027-03-02,20:00,Austin,Mohawk,Muse (VIP sold out)
    venue,4,counted,3,2027-03-03,20:00,Austin,Mohawk,Muse (no admission under 18)
    venue,5,counted,4,2027-03-04,20:00,Austin,Mohawk,Muse (support act cancelled)
    venue,6,upgrade,,2027-03-05,20:00,Austin,Mohawk,Muse VIP Package (sold out)
    venue,7,upgrade,,2027-03-06,20:00,Austin,Mohawk,Muse (ticket not included)
    venue,8,upgrade,,2027-03-07,20:00,Austin,Mohawk,Muse Meet & Greet (parking not included)
    venue,9,canceled,5,2027-03-08,20:00,Austin,Mohawk,CANCELED: Muse (opener canceled)
    """
  expect_output("--format listings", [("venue.csv", venue)], expected)
}

test "a type can mark an extra, but can't make one a concert or join two performances"
    with scenarios {
  a = """
    title,venue,city,date,time,type
    Ana Ruiz (Early Show),Elephant Room,Austin,2027-03-05,7pm,
    Ana Ruiz,Elephant Room,Austin,2027-03-05,10pm,
    Trinity Fest Saturday Pass,Zilker Park,Austin,2027-03-06,11am,
    Trinity Fest Weekend Pass,Zilker Park,Austin,2027-03-06,11am,
    """
  b = """
    title,venue,city,date,time,type
    Ana Ruiz,Elephant Room,Austin,2027-03-05,,
    Ana Ruiz (Late Show),Elephant Room,Austin,2027-03-05,,
    Ana Ruiz Terrace,Elephant Room,Austin,2027-03-05,7pm,upgrade
    Ana Ruiz Parking,Elephant Room,Austin,2027-03-05,7pm,concert
    """
  expected = """
    feed,line,outcome,show,night,time,city,venue,title
    a,2,counted,1,2027-03-05,19:00,Austin,Elephant Room,Ana Ruiz (Early Show)
    a,3,counted,2,2027-03-05,22:00,Austin,Elephant Room,Ana Ruiz
    a,4,counted,3,2027-03-06,,Austin,Zilker Park,Trinity Fest Saturday Pass
    a,5,multi-day pass,,2027-03-06,11:00,Austin,Zilker Park,Trinity Fest Weekend Pass
    b,2,undecided,,2027-03-05,,Austin,Elephant Room,Ana Ruiz
    b,3,counted,2,2027-03-05,,Austin,Elephant Room,Ana Ruiz (Late Show)
    b,4,upgrade,,2027-03-05,19:00,Austin,Elephant Room,Ana Ruiz Terrace
    b,5,parking,,2027-03-05,19:00,Austin,Elephant Room,Ana Ruiz Parking
    """
  expect_output("--format listings", [("a.csv", a), ("b.csv", b)], expected)
}
