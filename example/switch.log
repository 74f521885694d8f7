2027-01-07T20:00:00Z on-air select studio-a
2027-01-07T20:08:50Z on-air select studio-b
