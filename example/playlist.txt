As aired from 2027-01-07 20:00:00 to 2027-01-07 20:21:00 (UTC+00:00)

START                END       LENGTH  WHAT       DETAILS
2027-01-07 20:00:00  20:02:53    2:53  music      Nina Simone - Feeling Good [cd]
2027-01-07 20:00:00  20:00:12    0:12  talk-over  host over Nina Simone - Feeling Good [cd]
2027-01-07 20:02:45  20:08:06    5:19  music      Björk - Hyperballad [deck], not counting 0:02 of dips
2027-01-07 20:05:10  20:05:12    0:02  silence    fader deck-fader closed, cutting off Björk - Hyperballad [deck]
2027-01-07 20:08:06  20:08:30    0:24  talk       host
2027-01-07 20:08:30  20:08:50    0:20  silence    switch on-air set to studio-a, cutting off Fela Kuti - Zombie [laptop]
2027-01-07 20:08:50  20:21:00   12:10  music      Fela Kuti - Zombie [laptop]

Music (3 plays)            20:14
  with tracks overlapping   0:08
  with talk over it         0:12
Talk without music          0:24
Total airtime              20:38
Silence                     0:22
