2027-01-07T20:00:00Z cd-fader level 80
2027-01-07T20:00:00Z deck-fader level 0
2027-01-07T20:00:00Z host-fader level 75
2027-01-07T20:00:00Z laptop-fader level 80
2027-01-07T20:00:00Z host on
2027-01-07T20:00:12Z host off
2027-01-07T20:02:45Z deck-fader level 80
2027-01-07T20:05:10Z deck-fader level 0
2027-01-07T20:05:12Z deck-fader level 80
2027-01-07T20:08:06Z host on
2027-01-07T20:08:30Z host off
