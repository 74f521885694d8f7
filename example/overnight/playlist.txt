As aired from 2027-01-08 02:00:00 to 2027-01-08 02:13:00 (UTC+00:00)

START                END       LENGTH  WHAT   DETAILS
2027-01-08 02:00:00  02:03:00    3:00  music  Can - Spoon [laptop], then a gap of 0:01
2027-01-08 02:03:01  02:08:00    4:59  music  Björk - Jóga [laptop], then a gap of 0:02 (fader laptop-fader closed, cutting off Zero 7 - Destiny [laptop])
2027-01-08 02:08:02  02:13:00    4:58  music  Zero 7 - Destiny [laptop]

Music (3 plays)            12:57
  with tracks overlapping   0:00
  with talk over it         0:00
Talk without music          0:00
Total airtime              12:57
Silence                     0:03
