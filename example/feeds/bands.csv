artist,venue,city,date,genre
Luna Vega,Mohawk,AUSTIN,"March 5, 2027",Folk
Ana Ruíz,The Elephant Room,Austin,"March 5, 2027",Jazz
Luna Vega,The Kessler,Dallas,"March 7, 2027",Folk
