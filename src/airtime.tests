import ./helpers { broadcast_of }

test "seconds with several sources count once" {
  broadcast = broadcast_of([
    "0 cd-fader level 80",
    "0 deck-fader level 80",
    "3 cd play A",
    "50 deck play B",
    "55 guest on",
    "60 cd stop",
    "90 deck stop",
    "97 guest off",
  ])
  expect total(broadcast.timeline)
    == Airtime { music: 87s, overlap: 10s, talk_over: 35s, talk: 7s, silence: 3s }
}

expect total(broadcast_of([]).timeline) == Airtime {}
