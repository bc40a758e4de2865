// These tests break each rule and invariant on purpose. The mutations never do, so nothing else
// would notice if a rule were weakened or removed. Their sections are those of rules.stet.
import ./model/action_item { Commitment }
import ./model/meeting { Plan }
import ./model/team { TeamRole }
import ./model/topic { Wording }

pub fn empty_state() -> State { State {} }

// Ann facilitates the team "t", and Bo and Cy are members. Bo has posted topics 1 and 2, and Cy
// has put two of their three votes on the first.
fn sample() -> State {
  var db = State {}
  db.teams.put("t", Team { name: "Platform", topics_posted: 2 })
  set_role(edit db, "ann", :facilitator)
  for id in ["bo", "cy"] { set_role(edit db, id, :member) }
  db.meetings.put(("t", 1), Meeting { plan: Plan { slots: 1, allowance: 3 } })
  for number in 1..=2 { db.topics.put(("t", number), topic_by("bo")) }
  cast(edit db, "cy", [1, 1])
  db
}

fn close_voting(edit db: State) {
  count = counting.count_votes(edit db, "t", 1, Moment.epoch())
  edit_meeting(edit db, it => { it = Meeting { ..it, stage: :discussing, count } })
}

// Topic 1 is on the agenda, and topic 2 is left over.
fn under_way() -> State {
  var db = sample()
  close_voting(edit db)
  db
}

fn cast(edit db: State, voter_id: Str, picks: [Int]) {
  db.ballots.put(("t", 1, voter_id), Private(voter_id, Ballot { picks }))
}

fn topic_by(author_id: Str) -> Topic {
  wording = Wording { title: "Flaky tests" }
  Topic { wording, author_id, hides_author: false, posted_at: Moment.epoch(), first_meeting: 1 }
}

fn edit_topic(edit db: State, number: Int, change: fn(edit Topic)) {
  _ = db.topics.update(("t", number), change)
}

fn edit_team(edit db: State, change: fn(edit Team)) { _ = db.teams.update("t", change) }

fn edit_meeting(edit db: State, change: fn(edit Meeting)) {
  _ = db.meetings.update(("t", 1), change)
}

fn retitle(edit db: State, number: Int, editor_id: Text? = none) {
  edit_topic(edit db, number, it => {
    it = Topic { ..it, wording: Wording { title: "Cake" }, is_edited: true, editor_id }
  })
}

fn set_role(edit db: State, user_id: Str, role: TeamRole) {
  db.memberships.put(("t", user_id), Membership { role, email: "", since: Moment.epoch() })
}

fn take_notes(edit db: State) {
  edit_topic(edit db, 1, it => { it.notes = "Retry once" })
}

fn tick(edit db: State, topic: Int, meeting: Int?) {
  edit_topic(edit db, topic, it => { it.discussed_in = meeting })
}

fn post(edit db: State, topic: Topic) {
  edit_team(edit db, it => { it.topics_posted += 1 })
  number = db.teams.get("t")?.topics_posted else panic("no team")
  db.topics.put(("t", number), topic)
  if db.ballots.size() > 0 { hold(edit db, number, 5m) }
}

fn hold(edit db: State, topic: Int, time_left: Duration) {
  db.holds.put(("t", topic), Hold { ends_at: Moment.epoch() + time_left })
}

fn mark_finished(edit db: State) {
  edit_meeting(edit db, it => { it = Meeting { ..it, stage: :finished } })
}

fn move_on_to(edit db: State, number: Int) {
  db.meetings.put(("t", number), Meeting { plan: Plan {} })
  edit_team(edit db, it => { it.meeting = number })
}

fn finish(edit db: State, next: Int = 2) {
  mark_finished(edit db)
  move_on_to(edit db, next)
}

fn merge(edit db: State, topics: [Int]) {
  for topic in topics { db.groups.put(("t", topic), Group { topics }) }
}

fn split_up(edit db: State) { _ = db.groups.remove_range(:under("t")) }

// Topics 1 and 2 are a group, and nobody has voted.
fn merged() -> State {
  var db = sample()
  db.ballots.remove(("t", 1, "cy"))
  merge(edit db, [1, 2])
  db
}

// Returns the name of the first rule that the edit breaks, or none if it's allowed.
fn broken(before: State, user_id: Str, role: Int = 0, make_edit: fn(edit State)) -> Text? {
  var after = copy before, tx = saved_state.fake_tx(user_id, Moment.epoch(), role)
  make_edit(edit after)
  saved_state.run_rules(before, after, edit tx)
  tx.broken_rule.map(rule => Text("{rule.text()}"))
}

// ## Accounts

test "only staff can set someone else's name" {
  expect broken(sample(), "ann", db => db.names.put("ann", "Ann")) is none
  expect broken(sample(), "bo", db => db.names.put("ann", "Ann"))
    == "only staff can set someone else's name"
  expect broken(sample(), "bo", Role.staff.rank(), db => db.names.put("ann", "Ann")) is none
}

// ## Teams

test "only a facilitator renames a team, and nobody deletes one" {
  rule = "only a facilitator renames a team, and nobody deletes one"
  expect broken(sample(), "ann", db => edit_team(edit db, it => { it.name = "Core" })) is none
  expect broken(sample(), "bo", db => edit_team(edit db, it => { it.name = "Core" })) == rule
  expect broken(sample(), "ann", db => db.teams.remove("t")) == rule
}

test "a team always has a facilitator" {
  rule = "a team always has a facilitator"
  expect broken(sample(), "ann", db => set_role(edit db, "ann", :member)) == rule
  expect broken(sample(), "ann", db => db.memberships.remove(("t", "ann"))) == rule
  expect broken(sample(), "ann", db => db.teams.put("u", Team { name: "Empty" })) == rule
}

test "only a facilitator decides who is in a team" {
  rule = "only a facilitator decides who is in a team"
  expect broken(sample(), "di", db => set_role(edit db, "di", :applicant)) is none
  expect broken(sample(), "ann", db => set_role(edit db, "di", :member)) is none
  expect broken(sample(), each("bo", "di"), db => set_role(edit db, "di", :member)) == rule
  expect broken(sample(), "bo", db => set_role(edit db, "bo", :facilitator)) == rule
  expect broken(sample(), "di", db => db.memberships.remove(("t", "bo"))) == rule
  expect broken(sample(), "di", Role.admin.rank(), db => set_role(edit db, "di", :member)) == rule
}

test "staff and admins don't change the roles in a team, or remove an enabled account" {
  rule = "only a facilitator decides who is in a team"
  rank = each(Role.staff, Role.admin).rank()
  expect broken(sample(), "bo", rank, db => set_role(edit db, "bo", :facilitator)) == rule
  expect broken(sample(), "bo", rank, db => set_role(edit db, "cy", :applicant)) == rule
  expect broken(sample(), each("bo", "di"), rank, db => db.memberships.remove(("t", "cy"))) == rule
}

// Returns the account's id.
fn add_account(edit tx: saved_state.Tx, name: Str, is_disabled: Bool) -> Text {
  id = copy members.add_account(edit tx, name, members.no_password(), database).id
  if is_disabled {
    members.disable(edit tx, id, members.allowed_by_app(), database)
  }

  id
}

test "only an admin hands over a team, from its disabled facilitator to an enabled member" {
  (role, is_leaver_disabled, is_heir_disabled) =
    (each(Role.staff, Role.admin), each(false, true), each(false, true))
  var tx = saved_state.fake_tx("di", Moment.epoch(), role.rank())
  leaver = add_account(edit tx, "leaver", is_leaver_disabled)
  heir = add_account(edit tx, "heir", is_heir_disabled)

  var before = sample()
  set_role(edit before, leaver, :facilitator)
  for id in ["ann", heir] { set_role(edit before, id, :member) }
  var after = copy before
  after.memberships.remove(("t", leaver))
  set_role(edit after, heir, :facilitator)

  saved_state.run_rules(before, after, edit tx)
  expect (tx.broken_rule is none)
    == (role is :admin and is_leaver_disabled and not is_heir_disabled)
}

test "someone's time in a team runs from when they were let in" {
  rule = "someone's time in a team runs from when they were let in"
  veteran = Membership { role: :member, email: "", since: Moment.epoch() - 24h }
  var before = sample()
  before.memberships.put(("t", "bo"), veteran)
  before.memberships.put(("t", "di"), Membership { ..veteran, role: :applicant })
  expect broken(before, "ann", db => set_role(edit db, "di", :member)) is none
  expect broken(before, "ann", db => db.memberships.put(("t", "di"), veteran)) == rule
  expect broken(before, "ann", db => set_role(edit db, "bo", :facilitator)) == rule
}

// ## Actions

test "only its members change a team's actions" {
  item = ActionItem { commitment: Commitment { text: "Oil the door" }, agreed_at: Moment.epoch() }
  expect broken(sample(), "bo", db => db.actions.put(("t", "a"), item)) is none
  expect broken(sample(), "di", db => db.actions.put(("t", "a"), item))
    == "only its members change a team's actions"
}

// ## Who may change a topic

test "only its author or a facilitator edits or withdraws a topic" {
  rule = "only its author or a facilitator edits or withdraws a topic"
  expect broken(sample(), "bo", db => retitle(edit db, 2)) is none
  expect broken(sample(), "ann", db => retitle(edit db, 2, editor_id: "ann")) is none
  expect broken(sample(), "cy", db => retitle(edit db, 2)) == rule
  expect broken(sample(), "cy", db => db.topics.remove(("t", 2))) == rule
  expect broken(sample(), "cy", db => db.topics.put(("t", 3), topic_by("bo"))) == rule
  expect broken(sample(), "di", db => db.topics.put(("t", 3), topic_by("di"))) == rule
}

test "only its members change a team's topics, or their notes" {
  rule = "only its members change a team's topics, or their notes"
  var before = sample()
  set_role(edit before, "di", :applicant)
  before.memberships.remove(("t", "bo"))
  expect broken(before, "cy", db => take_notes(edit db)) is none
  expect broken(before, each("bo", "di"), db => take_notes(edit db)) == rule
  expect broken(before, "ed", Role.admin.rank(), db => take_notes(edit db)) == rule
  expect broken(before, "bo", db => retitle(edit db, 2)) == rule
}

// ## New topics

test "a new topic is numbered after every earlier one" {
  var before = sample()
  before.topics.remove(("t", 2))
  expect broken(before, "bo", db => post(edit db, topic_by("bo"))) is none
  expect broken(before, "bo", db => db.topics.put(("t", each(0, 2)), topic_by("bo")))
    == "a new topic is numbered after every earlier one"
}

test "a board holds no more topics than can be counted" {
  rule = "a board holds no more topics than can be counted"
  late = Topic { ..topic_by("bo"), first_meeting: 2 }
  var before = under_way()
  for _ in 3..2_000 { post(edit before, late) }
  expect broken(before, "bo", db => post(edit db, late)) is none
  post(edit before, late)
  expect broken(before, "bo", db => post(edit db, late)) == rule
  tick(edit before, 1, 1)
  expect broken(before, "bo", db => post(edit db, late)) == rule
  finish(edit before)
  expect broken(before, "bo", db => post(edit db, late)) is none
}

test "a topic's wait starts when it's posted" {
  rule = "a topic's wait starts when it's posted"
  backdated = Topic { ..topic_by("bo"), posted_at: Moment.epoch() - 24h }
  for_next_time = Topic { ..topic_by("bo"), first_meeting: 2 }
  expect broken(sample(), "bo", db => post(edit db, backdated)) == rule
  expect broken(sample(), "bo", db => post(edit db, for_next_time)) == rule
  expect broken(under_way(), "bo", db => post(edit db, topic_by("bo"))) == rule
  expect broken(under_way(), "bo", db => post(edit db, for_next_time)) is none
}

// ## What a topic keeps

test "a topic that has votes isn't withdrawn or retitled" {
  rule = "a topic that has votes isn't withdrawn or retitled"
  before = each(sample(), under_way())
  expect broken(before, "bo", db => retitle(edit db, 1)) == rule
  expect broken(before, "bo", db => db.topics.remove(("t", 1))) == rule
}

test "a discussed topic isn't reworded or withdrawn, even if it had no votes" {
  rule = "a discussed topic isn't reworded or withdrawn"
  var before = sample()
  before.ballots.remove(("t", 1, "cy"))
  close_voting(edit before)
  tick(edit before, 1, 1)
  expect broken(before, "ann", db => retitle(edit db, 1)) == rule
  expect broken(before, "ann", db => db.topics.remove(("t", 1))) == rule
  expect broken(before, "ann", db => take_notes(edit db)) is none
}

test "a topic that's in a group, or has been counted in one, isn't withdrawn or retitled" {
  rule = "a topic that's in a group, or has been counted in one, isn't withdrawn or retitled"
  var before = merged()
  post(edit before, topic_by("bo"))
  split_up(edit before)
  merge(edit before, [2, 3])
  if each(false, true) {
    close_voting(edit before)
    finish(edit before)
    split_up(edit before)
  }

  topic = each(2, 3)
  expect broken(before, "bo", db => retitle(edit db, topic)) == rule
  expect broken(before, "bo", db => db.topics.remove(("t", topic))) == rule
}

test "a topic that has been on an agenda keeps its title" {
  var before = sample()
  before.ballots.remove(("t", 1, "cy"))
  close_voting(edit before)
  if each(false, true) { finish(edit before) }
  expect broken(before, "bo", db => retitle(edit db, 1))
    == "a topic that has been on an agenda keeps its title"
  expect broken(before, "bo", db => retitle(edit db, 2)) is none
}

test "a topic that has notes isn't withdrawn" {
  var before = sample()
  edit_topic(edit before, 2, it => { it.notes = "Retry once" })
  expect broken(before, each("ann", "bo"), db => db.topics.remove(("t", 2)))
    == "a topic that has notes isn't withdrawn"
}

test "a topic keeps its wait, its author, and whether their name is left off" {
  unsigned = Topic { ..topic_by("bo"), hides_author: true }
  var before = sample()
  post(edit before, unsigned)
  changed = each(
    Topic { ..unsigned, posted_at: Moment.epoch() + 24h },
    Topic { ..unsigned, first_meeting: 2 },
    Topic { ..unsigned, author_id: "cy" },
    Topic { ..unsigned, hides_author: false },
  )

  expect broken(before, each("ann", "bo"), db => db.topics.put(("t", 3), changed))
    == "a topic keeps its wait, its author, and whether their name is left off"
}

test "a topic records that it was edited, and who else last did so" {
  rule = "a topic records that it was edited, and who else last did so"
  expect broken(sample(), "bo", db => edit_topic(edit db, 2, it => { it.wording.kind = :win }))
    == rule
  expect broken(sample(), "bo", db => edit_topic(edit db, 2, it => { it.is_edited = true })) == rule
  expect broken(sample(), "ann", db => retitle(edit db, 2)) == rule
  expect broken(sample(), each("ann", "bo"), db => retitle(edit db, 2, editor_id: "cy")) == rule

  var edited = sample()
  retitle(edit edited, 2, editor_id: "ann")
  expect broken(edited, "ann", db => edit_topic(edit db, 2, it => { it.editor_id = none })) == rule
}

// ## Holds

test "a topic is held just once, if it's posted after people have started voting" {
  rule = "a topic is held just once, if it's posted after people have started voting"
  expect broken(sample(), "bo", db => hold(edit db, each(2, 3), 5m)) == rule

  (has_turnout, time_left) = (each(false, true), each(none, some(4m), some(5m)))
  var before = sample()
  if not has_turnout { before.ballots.remove(("t", 1, "cy")) }
  posted = broken(before, "bo", db => {
    post(edit db, topic_by("bo"))
    if time_left is some(time) { hold(edit db, 3, time) } else { db.holds.remove(("t", 3)) }
  })

  is_right = if has_turnout { time_left == 5m } else { time_left is none }
  expect if is_right { posted is none } else { posted == rule }
}

test "only its author or a facilitator ends a topic's hold early" {
  var before = sample()
  hold(edit before, 2, 1ms)
  expect broken(before, each("ann", "bo"), db => db.holds.remove(("t", 2))) is none
  expect broken(before, each("cy", ""), db => db.holds.remove(("t", 2)))
    == "only its author or a facilitator ends a topic's hold early"
  hold(edit before, 2, 0s)
  expect broken(before, "", db => db.holds.remove(("t", 2))) is none
}

// ## Ballots

test "nobody spends more than their allowance" {
  rule = "nobody spends more than their allowance"
  expect broken(sample(), "bo", db => cast(edit db, "bo", [1, 2, 2])) is none
  expect broken(sample(), "bo", db => cast(edit db, "bo", [1, 1, 2, 2])) == rule
  expect broken(sample(), "ann", db => edit_meeting(edit db, it => { it.plan.allowance = 2 }))
    is none
  expect broken(sample(), "ann", db => edit_meeting(edit db, it => { it.plan.allowance = 1 }))
    == rule
}

test "only you change your votes, and only while the voting is open" {
  rule = "only you change your votes, and only while the voting is open"
  expect broken(sample(), "ann", db => cast(edit db, each("bo", "cy"), [2])) == rule
  expect broken(sample(), "ann", db => db.ballots.remove(("t", 1, "cy"))) == rule
  expect broken(sample(), "di", db => cast(edit db, "di", [2])) == rule
  expect broken(under_way(), "bo", db => cast(edit db, "bo", [2])) == rule
}

// ## The count

fn reverse_ranking(edit db: State) {
  edit_meeting(edit db, it => {
    var count = copy (it.count else panic("the voting has closed"))
    count.ranking.reverse()
    it = Meeting { ..it, count }
  })
}

test "closing the voting ranks every waiting topic by its carried and new votes" {
  expect broken(sample(), "ann", db => close_voting(edit db)) is none
  rigged = broken(sample(), "ann", db => {
    close_voting(edit db)
    reverse_ranking(edit db)
  })

  expect rigged == "closing the voting ranks every waiting topic by its carried and new votes"
}

test "closing the voting ranks a group as one" {
  apart = broken(merged(), "ann", db => {
    split_up(edit db)
    close_voting(edit db)
    merge(edit db, [1, 2])
  })

  expect apart == "closing the voting ranks every waiting topic by its carried and new votes"
}

test "new votes are added on top when the voting closes" {
  rule = "new votes are added on top when the voting closes"
  expect broken(sample(), "ann", db => edit_topic(edit db, 2, it => it.tallies.push(9))) == rule
  miscounted = broken(sample(), "ann", db => {
    close_voting(edit db)
    edit_topic(edit db, 1, it => { it.tallies = each([], [1], [3]) })
  })

  expect miscounted == rule
}

test "a vote's result never changes" {
  rule = "a vote's result never changes"
  expect broken(under_way(), "ann", db => reverse_ranking(edit db)) == rule
  reopened = Meeting { plan: Plan {} }
  expect broken(under_way(), "ann", db => db.meetings.put(("t", 1), reopened)) == rule
}

// Other rules stop each of these first, so this one is asked directly.
test "only a discussed topic loses its votes" {
  expect keeps_votes(db => tick(edit db, 1, 1))
  expect keeps_votes(db => db.topics.remove(("t", 2)))
  expect not keeps_votes(db => db.topics.remove(("t", 1)))
  expect not keeps_votes(db => edit_topic(edit db, 1, it => { it.tallies = [1] }))
}

fn keeps_votes(make_edit: fn(edit State)) -> Bool {
  before = under_way()
  var after = copy before
  make_edit(edit after)
  votes_are_kept(before, after)
}

// ## Groups

test "only a facilitator merges or splits topics, and only while the voting is open" {
  rule = "only a facilitator merges or splits topics, and only while the voting is open"
  expect broken(sample(), "ann", db => merge(edit db, [1, 2])) is none
  expect broken(sample(), "bo", db => merge(edit db, [1, 2])) == rule
  expect broken(under_way(), "ann", db => merge(edit db, [1, 2])) == rule

  var before = merged()
  expect broken(before, "ann", db => split_up(edit db)) is none
  expect broken(before, "bo", db => split_up(edit db)) == rule
  close_voting(edit before)
  expect broken(before, "ann", db => split_up(edit db)) == rule
}

// ## Meetings

test "only a facilitator runs a meeting" {
  rule = "only a facilitator runs a meeting"
  expect broken(sample(), "ann", db => edit_meeting(edit db, it => { it.plan.slots = 2 })) is none
  expect broken(sample(), "bo", db => edit_meeting(edit db, it => { it.plan.slots = 2 })) == rule
}

test "a meeting begins with its voting, and then has the agenda that was planned" {
  rule = "a meeting begins with its voting, and then has the agenda that was planned"
  expect broken(sample(), "ann", db => edit_meeting(edit db, it => { it.extra_slots = 1 })) == rule
  skipped = broken(sample(), "ann", db => {
    close_voting(edit db)
    finish(edit db)
  })

  padded = broken(under_way(), "ann", db => {
    finish(edit db)
    db.meetings.put(("t", 2), Meeting { plan: Plan {}, extra_slots: 1 })
  })

  expect skipped == rule and padded == rule
}

test "a meeting that's under way keeps its plan and its topics" {
  rule = "a meeting that's under way keeps its plan and its topics"
  var before = under_way()
  edit_meeting(edit before, it => {
    it = Meeting { ..it, plan: Plan { slots: 2 }, extra_slots: 1 }
  })

  expect broken(before, "ann", db => edit_meeting(edit db, it => { it.extra_slots = 2 })) is none
  expect broken(before, "ann", db => edit_meeting(edit db, it => { it.extra_slots = 0 })) == rule
  expect broken(before, "ann", db => edit_meeting(edit db, it => { it.plan.slots = 1 })) == rule
  expect broken(before, "ann", db => db.topics.remove(("t", 2))) == rule
}

test "a facilitator ticks off topics, on the agenda of a meeting that's under way" {
  rule = "a facilitator ticks off topics, on the agenda of a meeting that's under way"
  expect broken(under_way(), "ann", db => tick(edit db, 1, 1)) is none
  expect broken(under_way(), "bo", db => tick(edit db, 1, 1)) == rule
  expect broken(under_way(), "ann", db => tick(edit db, 2, 1)) == rule
  expect broken(sample(), "ann", db => tick(edit db, 1, 1)) == rule

  var finished = under_way()
  tick(edit finished, 1, 1)
  edit_meeting(edit finished, it => { it = Meeting { ..it, stage: :finished } })
  expect broken(finished, "ann", db => tick(edit db, 1, none)) == rule
}

// ## Invariants

test "a team has one meeting at a time, in order" {
  rule = "a team has one meeting at a time, in order"
  expect broken(under_way(), "ann", db => finish(edit db)) is none
  expect broken(under_way(), "ann", db => finish(edit db, next: 3)) == rule
  expect broken(under_way(), "ann", db => mark_finished(edit db)) == rule
  expect broken(each(sample(), under_way()), "ann", db => move_on_to(edit db, 2)) == rule
  expect broken(sample(), "ann", db => db.meetings.put(("t", 2), Meeting { plan: Plan {} })) == rule
  expect broken(sample(), "bo", db => edit_team(edit db, it => { it.meeting = 2 })) == rule

  var finished = under_way()
  finish(edit finished)
  expect broken(finished, "ann", db => edit_team(edit db, it => { it.meeting = 1 })) == rule
}

test "a team counts every topic that it has had" {
  rule = "a team counts every topic that it has had"
  uncounted = broken(sample(), "bo", db => {
    db.topics.put(("t", 3), topic_by("bo"))
    hold(edit db, 3, 5m)
  })

  expect uncounted == rule
  expect broken(sample(), "ann", db => edit_team(edit db, it => { it.topics_posted = 1 })) == rule
}

test "a ballot is its voter's, and is only kept until the count" {
  rule = "a ballot is its voter's, and is only kept until the count"
  open_to_ann = Private("ann", Ballot { picks: [1] })
  expect broken(sample(), "bo", db => db.ballots.put(("t", 1, "bo"), open_to_ann)) == rule
  left_behind = broken(sample(), "ann", db => {
    close_voting(edit db)
    cast(edit db, "cy", [1, 1])
  })

  expect left_behind == rule
}

test "a ballot isn't kept once it's counted" {
  expect sample().ballots.size() == 1 and under_way().ballots.size() == 0
}
