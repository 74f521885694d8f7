2027-01-07T20:00:00Z cd play Nina Simone - Feeling Good
2027-01-07T20:01:00Z deck play Can - Vitamin C
2027-01-07T20:01:30Z deck play Björk - Hyperballad
2027-01-07T20:01:45Z deck stop
2027-01-07T20:02:45Z deck play Björk - Hyperballad
2027-01-07T20:02:53Z cd stop
2027-01-07T20:08:06Z deck stop
2027-01-07T20:08:30Z laptop play Fela Kuti - Zombie
2027-01-07T20:21:00Z laptop stop
