event,venue,city,date,genre,price,currency,original_date
KUTX Presents: NIGHTHAWKS - Midnight Sun Tour,The Mohawk Austin,Austin,2027-03-05T19:00,rock,27.50,USD,
Night Hawks - Parking Pass,The Mohawk Austin,Austin,2027-03-05T19:00,rock,10,USD,
Night Hawks Meet & Greet Upgrade,The Mohawk Austin,Austin,2027-03-05T17:00,rock,75,USD,
Iron Owls,Antones Nightclub,Austin,2027-03-12T21:00,rock,15,USD,2027-03-06
Trinity Music Festival - 2-Day Pass,Fair Park,Dallas,2027-03-13,,120,USD,
Trinity Fest - Saturday Pass,Fair Park,Dallas,2027-03-13,rock,70,USD,
Trinity Fest - Sunday Pass,Fair Park,Dallas,2027-03-14,rock,65,USD,
