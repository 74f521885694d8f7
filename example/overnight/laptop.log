2027-01-08T02:00:00Z on-air select studio-b
2027-01-08T02:00:00Z laptop-fader level 80
2027-01-08T02:00:00Z laptop play Can - Spoon
2027-01-08T02:03:00Z laptop stop
2027-01-08T02:03:01Z laptop play Björk - Jóga
2027-01-08T02:08:00Z laptop-fader level 0
2027-01-08T02:08:00Z laptop play Zero 7 - Destiny
2027-01-08T02:08:02Z laptop-fader level 80
2027-01-08T02:13:00Z laptop stop
