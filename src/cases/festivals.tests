// Cases for a festival's days, its notices and the sets in its lineup.
import server/scenarios
import ./command { expect_output }

test "a festival's day counts if its only listed concert is canceled" with scenarios {
  fest = """
    title,venue,city,date,time,status
    Trinity Fest Saturday,Zilker Park,Austin,2027-03-13,12pm,
    Trinity Fest Sunday,Zilker Park,Austin,2027-03-14,12pm,
    """
  band = """
    title,venue,city,date,time,status
    Muse,Zilker Park,Austin,2027-03-13,8pm,canceled
    Iron Owls,Zilker Park,Austin,2027-03-14,8pm,
    """
  expected = """
    feed,line,outcome,show,night,time,city,venue,title
    band,2,canceled,2,2027-03-13,20:00,Austin,Zilker Park,Muse
    band,3,counted,3,2027-03-14,20:00,Austin,Zilker Park,Iron Owls
    fest,2,counted,1,2027-03-13,12:00,Austin,Zilker Park,Trinity Fest Saturday
    fest,3,festival day with its own concerts,,2027-03-14,12:00,Austin,Zilker Park,Trinity Fest Sunday
    """
  expect_output("--format listings", [("fest.csv", fest), ("band.csv", band)], expected)
}

test "a festival doesn't give way to a concert across town" with scenarios {
  a = """
    title,venue,city,date,time,status
    Winnipeg Folk Festival,Birds Hill Park,Winnipeg,2027-07-09,noon,
    Chicago Blues Festival,Millennium Park Chicago,Chicago,2027-07-10,noon,
    Austin Blues Festival,Zilker Park,Austin,2027-07-11,noon,
    """
  b = """
    title,venue,city,date,time,status
    Muse,Park Theatre,Winnipeg,2027-07-09,8pm,
    Iron Owls,The Chicago Theatre,Chicago,2027-07-10,8pm,
    Ana Ruiz,Zilker Park Main Stage,Austin,2027-07-11,8pm,
    """
  expected = """
    show,night,time,city,venue,title,genre,price,feeds
    1,2027-07-09,12:00,Winnipeg,Birds Hill Park,Winnipeg Folk Festival,unknown,,a
    2,2027-07-09,20:00,Winnipeg,Park Theatre,Muse,unknown,,b
    3,2027-07-10,12:00,Chicago,Millennium Park Chicago,Chicago Blues Festival,unknown,,a
    4,2027-07-10,20:00,Chicago,The Chicago Theatre,Iron Owls,unknown,,b
    5,2027-07-11,20:00,Austin,Zilker Park Main Stage,Ana Ruiz,unknown,,b
    """
  expect_output("--format shows", [("a.csv", a), ("b.csv", b)], expected)
}

test "a festival is called off, whatever its notice adds" with scenarios {
  park = """
    title,venue,city,date,time,status
    Austin Blues Festival,Zilker Park,Austin,2027-03-04,,
    Austin Blues Festival,Zilker Park,Austin,2027-03-05,,
    Austin Blues Festival,Zilker Park,Austin,2027-03-06,,
    Austin Blues Festival,Zilker Park,Austin,2027-03-07,,
    Austin Blues Festival (rain or shine),Zilker Park,Austin,2027-03-08,,
    """
  seller = """
    title,venue,city,date,time,status
    Austin Blues Festival: Muse - Canceled due to illness,Zilker Park,Austin,2027-03-04,8pm,
    Austin Blues Festival - Canceled due to weather,Zilker Park,Austin,2027-03-05,,
    Austin Blues Festival (postponed indefinitely),Zilker Park,Austin,2027-03-06,,
    Event Canceled: Austin Blues Festival,Zilker Park,Austin,2027-03-07,,
    Austin Blues Festival,Zilker Park,Austin,2027-03-08,,canceled
    """
  expected = """
    show,night,time,city,venue,title,genre,price,feeds
    1,2027-03-04,,Austin,Zilker Park,Austin Blues Festival,unknown,,park
    """
  expect_output("--format shows", [("park.csv", park), ("seller.csv", seller)], expected)
}

test "a festival that's postponed for a reason counts once" with scenarios {
  park = """
    title,venue,city,date,time,status
    Austin Blues Festival,Zilker Park,Austin,2027-03-05,,
    """
  seller = """
    title,venue,city,date,time,status
    Austin Blues Festival (postponed due to weather) (new date April 2),Zilker Park,Austin,2027-03-05,,
    """
  expected = """
    feed,line,outcome,show,night,time,city,venue,title
    park,2,counted,1,2027-04-02,,Austin,Zilker Park,Austin Blues Festival
    seller,2,counted,1,2027-04-02,,Austin,Zilker Park,Austin Blues Festival (postponed due to weather) (new date April 2)
    """
  expect_output("--format listings", [("park.csv", park), ("seller.csv", seller)], expected)
}

test "one act's cancellation leaves the other sets under its festival's name" with scenarios {
  park = """
    title,venue,city,date,time,status
    Lollapalooza: Ana Ruiz,Grant Park,Chicago,2027-07-30,6pm,
    Lollapalooza: Iron Owls,Grant Park,Chicago,2027-07-30,7pm,canceled
    Lollapalooza: Muse,Grant Park,Chicago,2027-07-30,8pm,
    """
  expected = """
    feed,line,outcome,show,night,time,city,venue,title
    park,2,counted,1,2027-07-30,18:00,Chicago,Grant Park,Lollapalooza: Ana Ruiz
    park,3,canceled,2,2027-07-30,19:00,Chicago,Grant Park,Lollapalooza: Iron Owls
    park,4,counted,3,2027-07-30,20:00,Chicago,Grant Park,Lollapalooza: Muse
    """
  expect_output("--format listings", [("park.csv", park)], expected)
}

test "another feed's listing or notice goes with the set of the act that it names" with scenarios {
  park = """
    title,venue,city,date,time,status
    Lollapalooza: Ana Ruiz,Grant Park,Chicago,2027-07-30,6pm,
    Lollapalooza: Iron Owls,Grant Park,Chicago,2027-07-30,7pm,
    Lollapalooza: Muse,Grant Park,Chicago,2027-07-30,8pm,
    Glass Harbor: Tides,Metro,Chicago,2027-08-02,7pm,
    """
  seller = """
    title,venue,city,date,time,status
    Lollapalooza: Iron Owls,Grant Park,Chicago,2027-07-30,7pm,moved to July 31
    Muse,Grant Park,Chicago,2027-07-30,7:30pm,
    Glass Harbor: Unplugged,Metro,Chicago,2027-08-02,8pm,
    """
  expected = """
    feed,line,outcome,show,night,time,city,venue,title
    park,2,counted,1,2027-07-30,18:00,Chicago,Grant Park,Lollapalooza: Ana Ruiz
    park,3,counted,3,2027-07-31,19:00,Chicago,Grant Park,Lollapalooza: Iron Owls
    park,4,counted,2,2027-07-30,20:00,Chicago,Grant Park,Lollapalooza: Muse
    park,5,counted,4,2027-08-02,19:00,Chicago,Metro,Glass Harbor: Tides
    seller,2,counted,3,2027-07-31,19:00,Chicago,Grant Park,Lollapalooza: Iron Owls
    seller,3,counted,2,2027-07-30,19:30,Chicago,Grant Park,Muse
    seller,4,counted,4,2027-08-02,20:00,Chicago,Metro,Glass Harbor: Unplugged
    """
  expect_output("--format listings", [("park.csv", park), ("seller.csv", seller)], expected)
}

test "words that name no act in a festival's notice are still a band's name elsewhere"
    with scenarios {
  a = """
    title,venue,city,date,time,status
    Muse with Rain or Shine,Mohawk,Austin,2027-03-05,8pm,
    Lollapalooza Saturday Pass,Grant Park,Chicago,2027-03-06,,
    Trinity Fest,Zilker Park,Austin,2027-03-07,,
    Trinity Fest,Zilker Park,Austin,2027-03-08,,
    """
  b = """
    title,venue,city,date,time,status
    Rain or Shine,Mohawk,Austin,2027-03-05,,canceled
    Lollapalooza (canceled due to weather),Grant Park,Chicago,2027-03-06,,
    Trinity Fest: Because of Ghosts,Zilker Park,Austin,2027-03-07,8pm,
    Trinity Fest (due to weather),Zilker Park,Austin,2027-03-08,,canceled
    """
  expected = """
    feed,line,outcome,show,night,time,city,venue,title
    a,2,counted,1,2027-03-05,20:00,Austin,Mohawk,Muse with Rain or Shine
    a,3,canceled,2,2027-03-06,,Chicago,Grant Park,Lollapalooza Saturday Pass
    a,4,festival day with its own concerts,,2027-03-07,,Austin,Zilker Park,Trinity Fest
    a,5,canceled,4,2027-03-08,,Austin,Zilker Park,Trinity Fest
    b,2,counted,1,2027-03-05,,Austin,Mohawk,Rain or Shine
    b,3,canceled,2,2027-03-06,,Chicago,Grant Park,Lollapalooza (canceled due to weather)
    b,4,counted,3,2027-03-07,20:00,Austin,Zilker Park,Trinity Fest: Because of Ghosts
    b,5,canceled,4,2027-03-08,,Austin,Zilker Park,Trinity Fest (due to weather)
    """
  expect_output("--format listings", [("a.csv", a), ("b.csv", b)], expected)
}
