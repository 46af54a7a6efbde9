title,venue,city,date,time,genre,price,status
The Night Hawks with Luna Vega,Mohawk,"Austin, TX",2027-03-05,Doors 7pm / Show 8pm,Rock,$25,
Ana Ruiz Trio,Elephant Room,"Austin, TX",2027-03-05,7pm,Jazz,$20,
Ana Ruiz Trio,Elephant Room,"Austin, TX",2027-03-05,9:30pm,Jazz,$18,
Iron Owls,Antone's,"Austin, TX",2027-03-06,9pm,Rock,$15,
Paper Lanterns,Antone's,"Austin, TX",2027-03-09,8pm,Folk,Free,
Glass Harbor,Mohawk,"Austin, TX",2027-03-11,8pm,Pop,$30,cancelled
The Night Hawks,Trees,"Dallas, TX",2027-03-06,8pm,Rock,$28,sold out
