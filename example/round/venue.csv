title,venue,city,date,time,price
Glass Harbor,Moody Theater,Austin,2027-03-05,8pm,45 USD
Twenty One Pilots,Germania Amphitheater,Austin,2027-03-06,8pm,80 USD
Iron Owls,Warsaw,New York,2027-03-07,8pm,30 USD
Muse,Mohawk,Austin,2027-03-08,9pm,60 USD
