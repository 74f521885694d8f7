start,artist,title,seconds,player
2027-01-07T20:00:00+00:00,Nina Simone,Feeling Good,173,cd
2027-01-07T20:02:45+00:00,Björk,Hyperballad,319,deck
2027-01-07T20:08:50+00:00,Fela Kuti,Zombie,730,laptop
