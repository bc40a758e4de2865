import ./state { empty_state }

// The last two ballots belong to another meeting, and to a team whose id begins the same way.
fn sample() -> State {
  var db = empty_state()
  db.put_ballot(("t1", 1, "ann"), Private("ann", Ballot { picks: [7, 8, 7] }))
  db.put_ballot(("t1", 1, "bo"), Private("bo", Ballot { picks: [7] }))
  db.put_ballot(("t1", 2, "bo"), Private("bo", Ballot { picks: [7, 9, 9, 9] }))
  db.put_ballot(("t10", 1, "bo"), Private("bo", Ballot { picks: [8, 9, 9, 9] }))
  db
}

test "a topic gets every vote for it in its own team's meeting, and no others" {
  expect [7, 8, 9].map(topic => votes_on(sample(), "t1", 1, topic)) == [3, 1, 0]
  expect votes_on(empty_state(), "t1", 1, 7) == 0
}

test "an allowance has to fit the largest ballot of that meeting" {
  expect all_fit(sample(), "t1", 1, 3) and not all_fit(sample(), "t1", 1, 2)
  expect all_fit(empty_state(), "t1", 1, 1)
}
