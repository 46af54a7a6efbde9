title,venue,city,date,time,price
Glass Harbor,ACL Live,Austin,2027-03-05,7pm,40 USD
21 Pilots,Germania Amphitheater,Austin,2027-03-06,7:30pm,75 USD
Iron Owls,Warsaw,Brooklyn,2027-03-07,8pm,35 USD
Luna Vega,Mohawk,Austin,2027-03-08,8pm,
