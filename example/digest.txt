CONCERT MARKET DIGEST, 2027-03-05 to 2027-03-14
9 shows in 2 cities, including 1 rescheduled.
Not counted: 0 postponed with no new date, and 1 canceled.

  Listings                17
  merged into shows       12
  for shows that are off   1
  parking                  1
  upgrades                 1
  festival passes          1
  fit several shows        1

  Feed      Listings  Shows  Only here  Bad rows
  venues           7      6          4         0
  promoter         7      4          2         0
  bands            3      2          1         0

  City    Shows  Crowded nights  Empty nights  Typical price
  Austin      5               1             7  USD 19 (15 to 25)
  Dallas      4               0             6  USD 65 (28 to 70)

  Genre  Shows
  rock       5
  folk       2
  jazz       2

  Week of     Shows  Genres
  2027-03-01      5  jazz 2, rock 2, folk 1
  2027-03-08      4  rock 3, folk 1

AUSTIN: 5 shows, typically USD 19 (15 to 25)

  Genre  Shows  Crowded nights  Free  Typical price
  jazz       2               0     0  USD 19 (18 to 20)
  rock       2               0     0  USD 20 (15 to 25)
  folk       1               0     1  -

  Week of     Shows  Genres
  2027-03-01      3  jazz 2, rock 1
  2027-03-08      2  folk 1, rock 1

  1 night is crowded, with 3 or more shows.
  Busiest nights  Shows  Crowded  Genres
  Fri 2027-03-05      3  yes      jazz 2, rock 1
  Tue 2027-03-09      1           folk 1
  Fri 2027-03-12      1           rock 1

  7 of 10 nights are empty.
  Longest gaps                      Nights
  Sat 2027-03-06 to Mon 2027-03-08       3
  Wed 2027-03-10 to Thu 2027-03-11       2
  Sat 2027-03-13 to Sun 2027-03-14       2

DALLAS: 4 shows, typically USD 65 (28 to 70)

  Genre  Shows  Crowded nights  Free  Typical price
  rock       3               0     0  USD 65 (28 to 70)
  folk       1               0     0  -

  Week of     Shows  Genres
  2027-03-01      2  folk 1, rock 1
  2027-03-08      2  rock 2

  0 nights are crowded, with 3 or more shows.
  Busiest nights  Shows  Crowded  Genres
  Sat 2027-03-06      1           rock 1
  Sun 2027-03-07      1           folk 1
  Sat 2027-03-13      1           rock 1
  Sun 2027-03-14      1           rock 1

  6 of 10 nights are empty.
  Longest gaps                      Nights
  Mon 2027-03-08 to Fri 2027-03-12       5
  Fri 2027-03-05                         1
