// Cases for which acts, venues and cities are the same.
import server/scenarios
import ./command { expect_output }

test "a name that's written with a sign or an N is the same act" with scenarios {
  a = """
    title,venue,city,date,time,price
    P!nk,Moody Center,Austin,2027-03-05,8pm,
    Ke$ha,Moody Center,Austin,2027-03-06,8pm,
    A$AP Rocky,Moody Center,Austin,2027-03-07,8pm,
    Guns N' Roses,Moody Center,Austin,2027-03-08,8pm,
    """
  b = """
    title,venue,city,date,time,price
    Pink,Moody Center,Austin,2027-03-05,8pm,
    Kesha,Moody Center,Austin,2027-03-06,8pm,
    ASAP Rocky,Moody Center,Austin,2027-03-07,8pm,
    Guns and Roses,Moody Center,Austin,2027-03-08,8pm,
    """
  expected = """
    feed,line,outcome,show,night,time,city,venue,title
    a,2,counted,1,2027-03-05,20:00,Austin,Moody Center,P!nk
    a,3,counted,2,2027-03-06,20:00,Austin,Moody Center,Ke$ha
    a,4,counted,3,2027-03-07,20:00,Austin,Moody Center,A$AP Rocky
    a,5,counted,4,2027-03-08,20:00,Austin,Moody Center,Guns N' Roses
    b,2,counted,1,2027-03-05,20:00,Austin,Moody Center,Pink
    b,3,counted,2,2027-03-06,20:00,Austin,Moody Center,Kesha
    b,4,counted,3,2027-03-07,20:00,Austin,Moody Center,ASAP Rocky
    b,5,counted,4,2027-03-08,20:00,Austin,Moody Center,Guns and Roses
    """
  expect_output("--format listings", [("a.csv", a), ("b.csv", b)], expected)
}

test "a row with no venue doesn't join two churches" with scenarios {
  a = """
    title,venue,city,date,time,status
    Messiah,St Mary's Church,Austin,2027-03-05,8pm,canceled
    """
  b = """
    title,venue,city,date,time,status
    Messiah,St David's Church,Austin,2027-03-05,8pm,
    """
  c = """
    title,venue,city,date,time,status
    Messiah,TBA,Austin,2027-03-05,8pm,
    """
  expected = """
    feed,line,outcome,show,night,time,city,venue,title
    a,2,canceled,2,2027-03-05,20:00,Austin,St Mary's Church,Messiah
    b,2,counted,1,2027-03-05,20:00,Austin,St David's Church,Messiah
    c,2,undecided,,2027-03-05,20:00,Austin,,Messiah
    """
  expect_output("--format listings", [("a.csv", a), ("b.csv", b), ("c.csv", c)], expected)
}

test "London is one city, however its country is written" with scenarios {
  a = """
    title,venue,city,date,time,status
    Muse,Roundhouse,"London, UK",2027-03-05,8pm,
    Ana Ruiz,Barbican,"London, United Kingdom",2027-03-07,8pm,
    """
  b = """
    title,venue,city,date,time,status
    Muse,TBA,"London, England",2027-03-05,8pm,
    Iron Owls,Koko,"London, England",2027-03-06,8pm,
    Paper Lanterns,Scala,London,2027-03-08,8pm,
    """
  expected = """
    show,night,time,city,venue,title,genre,price,feeds
    1,2027-03-05,20:00,London,Roundhouse,Muse,unknown,,a / b
    2,2027-03-06,20:00,London,Koko,Iron Owls,unknown,,b
    3,2027-03-07,20:00,London,Barbican,Ana Ruiz,unknown,,a
    4,2027-03-08,20:00,London,Scala,Paper Lanterns,unknown,,b
    """
  expect_output("--format shows", [("a.csv", a), ("b.csv", b)], expected)
}

test "a British city isn't its American or Canadian namesake, whatever their venues"
    with scenarios {
  a = """
    title,venue,city,date,time,status
    Swan Lake,Palace Theatre,"Manchester, UK",2027-03-05,8pm,
    Muse,Grand Theatre,"London, England",2027-03-06,8pm,
    Iron Owls,Massey Hall,"Toronto, ON",2027-03-08,8pm,
    """
  b = """
    title,venue,city,date,time,status
    Ana Ruiz,Grand Theatre,"London, ON",2027-03-07,8pm,
    Iron Owls,Massey Hall,"Toronto, Canada",2027-03-08,8pm,
    Glass Harbor,Palace Theatre,"Manchester, NH",2027-03-09,8pm,
    """
  expected = """
    show,night,time,city,venue,title,genre,price,feeds
    1,2027-03-05,20:00,"Manchester, UK",Palace Theatre,Swan Lake,unknown,,a
    2,2027-03-06,20:00,"London, UK",Grand Theatre,Muse,unknown,,a
    3,2027-03-07,20:00,"London, ON",Grand Theatre,Ana Ruiz,unknown,,b
    4,2027-03-08,20:00,Toronto,Massey Hall,Iron Owls,unknown,,a / b
    5,2027-03-09,20:00,"Manchester, NH",Palace Theatre,Glass Harbor,unknown,,b
    """
  expect_output("--format shows", [("a.csv", a), ("b.csv", b)], expected)
}

test "a show that's canceled in New Hampshire goes ahead in England" with scenarios {
  a = """
    title,venue,city,date,time,status
    Swan Lake,Palace Theatre,"Manchester, UK",2027-03-05,8pm,
    """
  b = """
    title,venue,city,date,time,status
    Swan Lake,Palace Theatre,"Manchester, NH",2027-03-05,8pm,canceled
    """
  expected = """
    feed,line,outcome,show,night,time,city,venue,title
    a,2,counted,2,2027-03-05,20:00,"Manchester, UK",Palace Theatre,Swan Lake
    b,2,canceled,1,2027-03-05,20:00,"Manchester, NH",Palace Theatre,Swan Lake
    """
  expect_output("--format listings", [("a.csv", a), ("b.csv", b)], expected)
}
