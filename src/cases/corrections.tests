// Cases for the corrections that hold on every night.
import server/scenarios
import ./command { expect_output, expect_refusal }

test "venues and cities are corrected by their whole names, along chains" with scenarios {
  a = """
    title,venue,city,date,time
    Muse,the a.c.l. live,"Austin, TX",2027-03-01,8pm
    Muse,ACL Live Rooftop,Austin,2027-03-02,8pm
    Muse,ACL Live,Dallas,2027-03-03,8pm
    Muse,The Annex,Austin,2027-03-04,8pm
    Muse,Annex,Dallas,2027-03-05,8pm
    Muse,Annex,"Brooklyn, New York",2027-03-06,8pm
    Muse,MOHAWK,Austin,2027-03-07,8pm
    Muse,Palladium,"Hollywood, California",2027-03-08,8pm
    Muse,Hard Rock,"Hollywood, FL",2027-03-09,8pm
    """
  fixes = """
    kind,name,for,city
    venue,Moody Theater,Block 21,
    venue,ACL Live,Moody Theater,Austin
    venue,Annex,Side Room,
    venue,Annex,Parish,Austin
    venue,Annex,Warsaw,New York
    venue,Annex,Side Room,
    venue,Mohawk,The Mohawk,
    city,Brooklyn,New York,
    city,"Hollywood, CA",Los Angeles,
    act,Kanye West,Ye,
    """
  expected = """
    feed,line,outcome,show,night,time,city,venue,title
    a,2,counted,1,2027-03-01,20:00,Austin,Block 21,Muse
    a,3,counted,2,2027-03-02,20:00,Austin,ACL Live Rooftop,Muse
    a,4,counted,3,2027-03-03,20:00,Dallas,ACL Live,Muse
    a,5,counted,4,2027-03-04,20:00,Austin,Parish,Muse
    a,6,counted,5,2027-03-05,20:00,Dallas,Side Room,Muse
    a,7,counted,6,2027-03-06,20:00,New York,Warsaw,Muse
    a,8,counted,7,2027-03-07,20:00,Austin,The Mohawk,Muse
    a,9,counted,8,2027-03-08,20:00,Los Angeles,Palladium,Muse
    a,10,counted,9,2027-03-09,20:00,Hollywood,Hard Rock,Muse
    """
  expect_output("--format listings", [("a.csv", a), ("fixes.csv", fixes)], expected)
}

test "acts are corrected in titles, in the support column and in opener rows" with scenarios {
  a = """
    title,venue,city,date,time,support
    KUTX presents 21 PILOTS (18+),Mohawk,Austin,2027-03-01,8pm,
    Muse w/ Mos Def,Mohawk,Austin,2027-03-02,9pm,
    Iron Owls,Mohawk,Austin,2027-03-03,9pm,Mos Def
    Twenty One Pilots,Mohawk,Austin,2027-03-04,9pm,
    Mos Def Tribute,Mohawk,Austin,2027-03-05,9pm,
    Twenty One Pilots,Mohawk,Austin,2027-03-06,9pm,
    """
  b = """
    title,venue,city,date,time,support
    Twenty One Pilots,Mohawk,Austin,2027-03-01,8pm,
    Yasiin Bey,Mohawk,Austin,2027-03-02,8pm,
    Yasiin Bey,Mohawk,Austin,2027-03-03,8pm,
    Yasiin Bey,Mohawk,Austin,2027-03-04,8pm,
    Yasiin Bey,Mohawk,Austin,2027-03-05,8pm,
    Yasiin Bey,Parish,Austin,2027-03-06,8pm,
    """
  fixes = """
    kind,name,for
    opener,Mos Def,21 Pilots
    act,21 Pilots,Twenty One Pilots
    act,Mos Def,Yasiin Bey
    """
  expected = """
    feed,line,outcome,show,night,time,city,venue,title
    a,2,counted,1,2027-03-01,20:00,Austin,Mohawk,KUTX presents 21 PILOTS (18+)
    a,3,counted,2,2027-03-02,21:00,Austin,Mohawk,Muse w/ Mos Def
    a,4,counted,3,2027-03-03,21:00,Austin,Mohawk,Iron Owls
    a,5,counted,4,2027-03-04,21:00,Austin,Mohawk,Twenty One Pilots
    a,6,counted,6,2027-03-05,21:00,Austin,Mohawk,Mos Def Tribute
    a,7,counted,8,2027-03-06,21:00,Austin,Mohawk,Twenty One Pilots
    b,2,counted,1,2027-03-01,20:00,Austin,Mohawk,Twenty One Pilots
    b,3,counted,2,2027-03-02,20:00,Austin,Mohawk,Yasiin Bey
    b,4,counted,3,2027-03-03,20:00,Austin,Mohawk,Yasiin Bey
    b,5,counted,4,2027-03-04,20:00,Austin,Mohawk,Yasiin Bey
    b,6,counted,5,2027-03-05,20:00,Austin,Mohawk,Yasiin Bey
    b,7,counted,7,2027-03-06,20:00,Austin,Parish,Yasiin Bey
    """
  expect_output("--format listings", [("a.csv", a), ("b.csv", b), ("fixes.csv", fixes)], expected)
}

test "corrections reach notices, but make no extra a show and join no two performances"
    with scenarios {
  venue = """
    title,venue,city,date,time,status,new date
    Glass Harbor,Moody Theater,Austin,2027-03-05,8pm,,
    Twenty One Pilots,Mohawk,Austin,2027-03-06,8pm,,
    Muse,Mohawk,Austin,2027-03-07,9pm,,
    Ana Ruiz,Moody Theater,Austin,2027-03-08,7pm,,
    Ana Ruiz,ACL Live,Austin,2027-03-08,8:15pm,,
    """
  seller = """
    title,venue,city,date,time,status,new date
    Glass Harbor,ACL Live,Austin,2027-03-05,,canceled,
    21 Pilots,Mohawk,Austin,2027-03-06,8pm,,2027-04-02
    Luna Vega,Mohawk,Austin,2027-03-07,8pm,canceled,
    Ana Ruiz,ACL Live,Austin,2027-03-08,,,
    Muse Parking,Mohawk,Austin,2027-03-07,9pm,,
    """
  fixes = """
    kind,name,for,city
    venue,ACL Live,Moody Theater,Austin
    act,21 Pilots,Twenty One Pilots,
    city,Brooklyn,New York,
    opener,Luna Vega,Muse,
    act,Muse Parking,Muse,
    """
  expected = """
    feed,line,outcome,show,night,time,city,venue,title
    seller,2,canceled,1,2027-03-05,,Austin,Moody Theater,Glass Harbor
    seller,3,counted,5,2027-04-02,20:00,Austin,Mohawk,21 Pilots
    seller,4,counted,2,2027-03-07,20:00,Austin,Mohawk,Luna Vega
    seller,5,undecided,,2027-03-08,,Austin,Moody Theater,Ana Ruiz
    seller,6,parking,,2027-03-07,21:00,Austin,Mohawk,Muse Parking
    venue,2,canceled,1,2027-03-05,20:00,Austin,Moody Theater,Glass Harbor
    venue,3,counted,5,2027-04-02,20:00,Austin,Mohawk,Twenty One Pilots
    venue,4,counted,2,2027-03-07,21:00,Austin,Mohawk,Muse
    venue,5,counted,3,2027-03-08,19:00,Austin,Moody Theater,Ana Ruiz
    venue,6,counted,4,2027-03-08,20:15,Austin,Moody Theater,Ana Ruiz
    """
  expect_output(
    "--format listings",
    [("venue.csv", venue), ("seller.csv", seller), ("fixes.csv", fixes)],
    expected,
  )
}

test "two corrections of one act stop the run" with scenarios {
  fixes = "kind,name,for\nact,Mos Def,Yasiin Bey\nact,MOS DEF,Black Star\n"
  expect_refusal("json", fixes, "fixes.csv, line 2, line 3: one name is corrected in two ways")
}

test "a comma that isn't quoted stops the run" with scenarios {
  fixes = "kind,name,for\ncity,Hollywood, CA,Los Angeles\n"
  expect_refusal("text", fixes, "fixes.csv, line 2: it has 4 cells, and the header has 3")
}
