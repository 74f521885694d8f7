import ./helpers { broadcast_of }

// Returns the start of each stretch that's in a segue, and that segue's times.
fn segues_in(events: [Str], longest: Duration = 2s) -> List<Text> {
  heard = broadcast_of(["0 cd-fader level 80", "0 deck-fader level 80"] + events).timeline
  find(heard, plays.find(heard, 5s), longest).map((start, segue) => {
    "{start.seconds()} in {segue.start.seconds()}-{segue.end.seconds()}"
  })
}

test "a gap between two plays is compared with the limit to the microsecond" {
  (next, longest, count) = each(
    ("12", 2s, 1),
    ("12.000001", 2s, 0),
    ("10.000001", 1us, 1),
    ("10.000001", 0s, 0),
    ("10", 2s, 0),
  )
  events = ["0 cd play A", "10 cd stop", "{next} cd play B", "60 cd stop"]
  expect segues_in(events, longest).size == count
}

test "a gap is judged whole, though its cause changes" {
  events = [
    "0 cd play A",
    "10 cd stop",
    "10 cd-fader level 0",
    "11 cd play B",
    "13 cd-fader level 80",
    "60 cd stop",
  ]
  expect segues_in(events, 3s) == ["10 in 10-13", "11 in 10-13"]
  expect segues_in(events, 2s).is_empty()
}

test "a gap at the start or the end of the logs is no segue" {
  expect segues_in(["1 cd play A", "10 cd stop", "11 cd stop"]).is_empty()
}

test "talk between two plays is no segue, and nor are the gaps beside it" {
  (on, off) = each(("10", "13"), ("11", "12"), ("10", "12"), ("11", "13"))
  expect segues_in(
    ["0 cd play A", "10 cd stop", "{on} guest on", "{off} guest off", "13 cd play B", "60 cd stop"],
    9s,
  ).is_empty()
}

test "talk-overs may end and begin with a segue" {
  expect segues_in([
    "0 cd play A", "5 guest on", "10 guest off", "10 cd stop", "11 guest on", "11 cd play B",
    "60 cd stop",
  ]) == ["10 in 10-11"]
}

test "a dip is a segue only if other plays end and start with it" {
  dip: List<Str> = ["0 cd play A", "10 cd pause", "12 cd resume", "60 cd stop"]
  before: List<Str> = ["5 deck play B", "10 deck stop"]
  after: List<Str> = ["12 deck play C", "20 deck stop"]
  expect segues_in(dip).is_empty()
  expect segues_in(dip + before).is_empty()
  expect segues_in(dip + after).is_empty()
  expect segues_in(dip + before + after) == ["10 in 10-12"]
}
