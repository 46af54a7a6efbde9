// Cases for which shows a cancellation or a new date reaches.
import server/scenarios
import ./command { expect_output }

test "a headliner's cancellation leaves another's show, though they share a support act"
    with scenarios {
  venue = """
    title,venue,city,date,time,status
    Muse w/ Luna Vega,Mohawk,Austin,2027-03-05,6pm,
    Iron Owls w/ Luna Vega,Mohawk,Austin,2027-03-05,10pm,
    Luna Vega,Mohawk,Austin,2027-03-05,,
    """
  promoter = """
    title,venue,city,date,time,status
    Muse,Mohawk,Austin,2027-03-05,,canceled
    """
  expected = """
    show,night,time,city,venue,title,genre,price,feeds
    2,2027-03-05,22:00,Austin,Mohawk,Iron Owls w/ Luna Vega,unknown,,venue
    """
  expect_output("--format shows", [("venue.csv", venue), ("promoter.csv", promoter)], expected)
}

test "a headliner's new date leaves another's show, though they share a support act"
    with scenarios {
  venue = """
    title,venue,city,date,time,status
    Muse w/ Luna Vega,Mohawk,Austin,2027-03-05,6pm,
    Iron Owls w/ Luna Vega,Mohawk,Austin,2027-03-05,10pm,
    Luna Vega,Mohawk,Austin,2027-03-05,,
    """
  promoter = """
    title,venue,city,date,time,status
    Muse w/ Luna Vega,Mohawk,Austin,2027-03-05,,moved to April 2
    """
  expected = """
    show,night,time,city,venue,title,genre,price,feeds
    1,2027-03-05,22:00,Austin,Mohawk,Iron Owls w/ Luna Vega,unknown,,venue
    2,2027-04-02,18:00,Austin,Mohawk,Muse w/ Luna Vega,unknown,,promoter / venue
    """
  expect_output("--format shows", [("venue.csv", venue), ("promoter.csv", promoter)], expected)
}

test "two performances stay two when one moves to the other's old time" with scenarios {
  venue = """
    title,venue,city,date,time,status
    Ana Ruiz,Elephant Room,Austin,2027-03-05,7pm,moved to March 5 at 9pm
    Ana Ruiz,Elephant Room,Austin,2027-03-05,9pm,moved to March 5 at 11pm
    Muse,Mohawk,Austin,2027-03-06,8pm,moved to April 2
    Muse,Mohawk,Austin,2027-04-02,8pm,moved to May 7
    """
  band = """
    title,venue,city,date,time,status
    Ana Ruiz,Elephant Room,Austin,2027-03-05,7pm,
    Ana Ruiz,Elephant Room,Austin,2027-03-05,9pm,
    """
  seller = """
    title,venue,city,date,time,status
    Ana Ruiz,Elephant Room,Austin,2027-03-05,9pm,
    Ana Ruiz,Elephant Room,Austin,2027-03-05,11pm,
    """
  expected = """
    show,night,time,city,venue,title,genre,price,feeds
    1,2027-03-05,21:00,Austin,Elephant Room,Ana Ruiz,unknown,,band / seller / venue
    2,2027-03-05,23:00,Austin,Elephant Room,Ana Ruiz,unknown,,band / seller / venue
    3,2027-05-07,20:00,Austin,Mohawk,Muse,unknown,,venue
    """
  expect_output(
    "--format shows",
    [("venue.csv", venue), ("band.csv", band), ("seller.csv", seller)],
    expected,
  )
}
