// These tests break each rule in rules.stet on purpose. The mutations never do, so nothing else
// would notice if a rule were weakened or removed.
import ./model/team { TeamRole }

// Ann facilitates the team "t", and Bo is a member.
fn sample() -> State {
  var db = State {}
  db.teams.put("t", Team { name: "Platform" })
  set_role(edit db, "ann", :facilitator)
  set_role(edit db, "bo", :member)
  db
}

fn set_role(edit db: State, user_id: Str, role: TeamRole) {
  db.memberships.put(("t", user_id), Membership { role, email: "", since: Moment.epoch() })
}

// Returns the name of the first rule that the edit breaks, or none if it's allowed.
fn broken(before: State, user_id: Str, role: Int = 0, make_edit: fn(edit State)) -> Text? {
  var after = copy before, tx = saved_state.fake_tx(user_id, Moment.epoch(), role)
  make_edit(edit after)
  saved_state.run_rules(before, after, edit tx)
  tx.broken_rule.map(rule => Text("{rule.text()}"))
}

test "only staff can set someone else's name" {
  expect broken(sample(), "ann", db => db.names.put("ann", "Ann")) is none
  expect broken(sample(), "bo", db => db.names.put("ann", "Ann"))
    == "only staff can set someone else's name"
  expect broken(sample(), "bo", Role.staff.rank(), db => db.names.put("ann", "Ann")) is none
}

test "a team always has a facilitator" {
  rule = "a team always has a facilitator"
  expect broken(sample(), "ann", db => set_role(edit db, "ann", :member)) == rule
  expect broken(sample(), "ann", db => db.memberships.remove(("t", "ann"))) == rule
  expect broken(sample(), "ann", db => db.teams.put("u", Team { name: "Empty" })) == rule
}

test "only a facilitator decides who is in a team" {
  rule = "only a facilitator decides who is in a team"
  expect broken(sample(), "di", db => set_role(edit db, "di", :applicant)) is none
  expect broken(sample(), "ann", db => set_role(edit db, "di", :member)) is none
  expect broken(sample(), each("bo", "di"), db => set_role(edit db, "di", :member)) == rule
  expect broken(sample(), "bo", db => set_role(edit db, "bo", :facilitator)) == rule
  expect broken(sample(), "di", db => db.memberships.remove(("t", "bo"))) == rule
}
