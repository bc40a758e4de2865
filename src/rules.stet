// The rules that every change has to follow, whichever mutation made it. If one is broken, nothing
// is saved. Those with a `proved require` are also proved, so that no mutation can break them.
//
// Each subject has a section below, which lists its rules above the functions that decide them.
part of state

pub State is saved_state.Stored {
  keeps_members = true
  keeps_jobs = true
  staff_role = Role.staff.rank()  // The lowest rank for an export that takes `Staff`.

  fn rules(before: State, after: State, edit tx: saved_state.Tx) {
    // A new table won't compile until it's listed here, as a reminder to give it a rule.
    State {
      names: _,
      teams: _,
      memberships: _,
      meetings: _,
      topics: _,
      holds: _,
      groups: _,
      ballots: _,
      actions: _,
    } = after

    check_accounts(before, after, edit tx)
    check_teams(before, after, edit tx)
    check_actions(before, after, edit tx)
    check_topic_editors(before, after, edit tx)
    check_new_topics(before, after, edit tx)
    check_what_topics_keep(before, after, edit tx)
    check_holds(before, after, edit tx)
    check_ballots(before, after, edit tx)
    check_count(before, after, edit tx)
    check_groups(before, after, edit tx)
    check_meetings(before, after, edit tx)

    // Only the tests that break a rule on purpose skip a proof.
    if not tx.skips_proof {
      proved require if before.is_valid() { after.is_valid() }
    }
  }

  fn invariants(before: State, after: State, edit checks: saved_state.Checks) {
    kept_turns = checks.keeps_rule(
      "a team has one meeting at a time, in order",
      meetings_come_in_turn(before, after),
    )
    proved require kept_turns

    kept_topic_count = checks.keeps_rule(
      "a team counts every topic that it has had",
      topics_are_counted(before, after),
    )
    proved require kept_topic_count

    kept_ballot_box = checks.keeps_rule(
      "a ballot is its voter's, and is only kept until the count",
      ballots_await_the_count(before, after),
    )
    proved require kept_ballot_box
  }
}

// ## Accounts

fn check_accounts(before: State, after: State, edit tx: saved_state.Tx) {
  only_own_name =
    after.names.all_changes(before.names, (member_id, _, _) => member_id == tx.user_id)
  tx.guard_rule(
    "only staff can set someone else's name",
    only_own_name or tx.role >= Role.staff.rank(),
  )
}

// ## Teams

fn check_teams(before: State, after: State, edit tx: saved_state.Tx) {
  kept_team = tx.keeps_rule(
    "only a facilitator renames a team, and nobody deletes one",
    teams_stay(before, after, tx.user_id),
  )
  proved require kept_team

  kept_facilitator =
    tx.keeps_rule("a team always has a facilitator", teams_have_facilitators(before, after))
  proved require kept_facilitator

  kept_roles = tx.keeps_rule(
    "only a facilitator decides who is in a team",
    roles_come_from_facilitators(
      before,
      after,
      tx.user_id,
      tx.role >= Role.admin.rank(),
      tx.members,
    ),
  )
  proved require kept_roles

  kept_seniority = tx.keeps_rule(
    "someone's time in a team runs from when they were let in",
    seniority_starts_on_entry(before, after, tx.now),
  )
  proved require kept_seniority
}

fn teams_stay(before: State, after: State, user_id: Str) -> Bool {
  after.teams.all_changes(before.teams, (team_id, old_team, new_team) => {
    team = new_team else return false
    was = old_team else return true
    team.name == was.name or before.is_facilitator(team_id, user_id)
  })
}

fn teams_have_facilitators(before: State, after: State) -> Bool {
  after.teams.all_changes(before.teams, (team_id, old_team, _) => {
    old_team is not none or after.facilitator_count(team_id) > 0
  })
    and after.memberships.all_changes(before.memberships, (key, old_membership, _) => {
      old_membership?.role != :facilitator or after.facilitator_count(key.0) > 0
    })
}

// People may also start a team, ask to join one, and leave. An admin may take a disabled account
// out of its teams and promote an enabled successor, but can't let anyone in.
fn roles_come_from_facilitators(
  before: State,
  after: State,
  user_id: Str,
  is_admin: Bool,
  accounts: members.Members,
) -> Bool {
  after.memberships.all_changes(before.memberships, ((team_id, member_id), _, membership) => {
    is_outside = membership is none or membership?.role == :applicant
    before.is_facilitator(team_id, user_id)
      or (member_id == user_id and (is_outside or not before.teams.has(team_id)))
      or (is_admin and is_disabled(accounts, member_id) and membership is none)
      or (is_admin
        and not is_disabled(accounts, member_id)
        and takes_over(before, after, team_id, member_id))
  })
}

// A member becomes the facilitator of a team that has lost all those that it had.
fn takes_over(before: State, after: State, team_id: Str, member_id: Str) -> Bool {
  before.is_member(team_id, member_id)
    and after.is_facilitator(team_id, member_id)
    and before.memberships.keys_in(:under(team_id)).all(key => {
      not (before.is_facilitator(team_id, key.1) and after.is_facilitator(team_id, key.1))
    })
}

fn seniority_starts_on_entry(before: State, after: State, now: Moment) -> Bool {
  after.memberships.all_changes(before.memberships, (_, old_membership, new_membership) => {
    membership = new_membership else return true
    match old_membership {
      some(was) if was.role != :applicant => membership.since == was.since
      else => membership.since == now
    }
  })
}

// ## Actions

fn check_actions(before: State, after: State, edit tx: saved_state.Tx) {
  kept_outsiders_out = tx.keeps_rule(
    "only its members change a team's actions",
    after.actions.all_changes(before.actions, (key, _, _) => before.is_member(key.0, tx.user_id)),
  )
  proved require kept_outsiders_out
}

// ## Who may change a topic

fn check_topic_editors(before: State, after: State, edit tx: saved_state.Tx) {
  kept_editors = tx.keeps_rule(
    "only its author or a facilitator edits or withdraws a topic",
    words_are_the_authors(before, after, tx.user_id),
  )
  proved require kept_editors

  kept_outsiders_out = tx.keeps_rule(
    "only its members change a team's topics, or their notes",
    after.topics.all_changes(before.topics, (key, _, _) => before.is_member(key.0, tx.user_id)),
  )
  proved require kept_outsiders_out
}

fn words_are_the_authors(before: State, after: State, user_id: Str) -> Bool {
  after.topics.all_changes(before.topics, ((team_id, _), old_topic, new_topic) => {
    was = old_topic
      else return new_topic?.author_id == user_id and before.is_member(team_id, user_id)
    new_topic?.wording == was.wording
      or was.author_id == user_id
      or before.is_facilitator(team_id, user_id)
  })
}

// ## New topics

fn check_new_topics(before: State, after: State, edit tx: saved_state.Tx) {
  kept_numbering =
    tx.keeps_rule("a new topic is numbered after every earlier one", numbers_are_new(before, after))
  proved require kept_numbering

  kept_capacity = tx.keeps_rule(
    "a board holds no more topics than can be counted",
    boards_have_room(before, after),
  )
  proved require kept_capacity

  kept_wait_start =
    tx.keeps_rule("a topic's wait starts when it's posted", waits_start_now(before, after, tx.now))
  proved require kept_wait_start
}

// The lower number wins a tie, and a vote for a withdrawn topic mustn't land on a new one.
fn numbers_are_new(before: State, after: State) -> Bool {
  after.topics.all_changes(before.topics, ((team_id, number), old_topic, _) => {
    old_topic is not none
      or (before.teams.get(team_id) is some(team) and number > team.topics_posted)
  })
}

fn boards_have_room(before: State, after: State) -> Bool {
  after.topics.all_changes(before.topics, ((team_id, _), old_topic, _) => {
    old_topic is not none or after.board_size(team_id) <= board_capacity
  })
}

// One that's posted during a meeting waits for the next.
fn waits_start_now(before: State, after: State, now: Moment) -> Bool {
  after.topics.all_changes(before.topics, ((team_id, _), old_topic, new_topic) => {
    (none, some(topic)) = (old_topic, new_topic) else return true
    current = before.teams.get(team_id)?.meeting else return false
    next_vote = if before.is_voting(team_id, current) { current } else { current + 1 }
    topic.posted_at == now and topic.first_meeting == next_vote
  })
}

// ## What a topic keeps

fn check_what_topics_keep(before: State, after: State, edit tx: saved_state.Tx) {
  // Its proof rests on no ballot naming a held topic, which is so in a valid state.
  kept_voted_titles = voted_topics_stay(before, after)
  tx.guard_rule("a topic that has votes isn't withdrawn or retitled", kept_voted_titles)
  if not tx.skips_proof {
    proved require if before.is_valid() { kept_voted_titles }
  }

  kept_discussed_topics = tx.keeps_rule(
    "a discussed topic isn't reworded or withdrawn",
    discussed_topics_stay(before, after),
  )
  proved require kept_discussed_topics

  kept_grouped_titles = tx.keeps_rule(
    "a topic that's in a group, or has been counted in one, isn't withdrawn or retitled",
    grouped_topics_stay(before, after),
  )
  proved require kept_grouped_titles

  kept_agenda_titles = tx.keeps_rule(
    "a topic that has been on an agenda keeps its title",
    agenda_titles_stay(before, after),
  )
  proved require kept_agenda_titles

  kept_noted_topics =
    tx.keeps_rule("a topic that has notes isn't withdrawn", noted_topics_stay(before, after))
  proved require kept_noted_topics

  kept_origins = tx.keeps_rule(
    "a topic keeps its wait, its author, and whether their name is left off",
    origins_are_fixed(before, after),
  )
  proved require kept_origins

  kept_edit_marks = tx.keeps_rule(
    "a topic records that it was edited, and who else last did so",
    edits_are_marked(before, after, tx.user_id),
  )
  proved require kept_edit_marks
}

fn voted_topics_stay(before: State, after: State) -> Bool {
  after.topics.all_changes(before.topics, ((team_id, number), old_topic, new_topic) => {
    was = old_topic else return true
    new_topic?.wording.title == was.wording.title or not before.has_votes(team_id, number)
  })
}

fn discussed_topics_stay(before: State, after: State) -> Bool {
  after.topics.all_changes(before.topics, (_, old_topic, new_topic) => {
    old_topic?.discussed_in is none or new_topic?.wording == old_topic?.wording
  })
}

fn grouped_topics_stay(before: State, after: State) -> Bool {
  after.topics.all_changes(before.topics, (key, old_topic, new_topic) => {
    was = old_topic else return true
    new_topic?.wording.title == was.wording.title
      or not (before.groups.has(key) or before.has_been_counted_in_group(key.0, key.1))
  })
}

fn agenda_titles_stay(before: State, after: State) -> Bool {
  after.topics.all_changes(before.topics, ((team_id, number), old_topic, new_topic) => {
    (some(was), some(topic)) = (old_topic, new_topic) else return true
    topic.wording.title == was.wording.title or not before.has_been_on_agenda(team_id, number)
  })
}

fn noted_topics_stay(before: State, after: State) -> Bool {
  after.topics.all_changes(before.topics, (_, old_topic, new_topic) => {
    was = old_topic else return true
    new_topic is not none or was.notes.is_blank()
  })
}

fn origins_are_fixed(before: State, after: State) -> Bool {
  after.topics.all_changes(before.topics, (_, old_topic, new_topic) => {
    (some(was), some(topic)) = (old_topic, new_topic) else return true
    topic.posted_at == was.posted_at
      and topic.first_meeting == was.first_meeting
      and topic.author_id == was.author_id
      and topic.hides_author == was.hides_author
  })
}

fn edits_are_marked(before: State, after: State, user_id: Str) -> Bool {
  after.topics.all_changes(before.topics, (_, old_topic, new_topic) => {
    topic = new_topic else return true
    was = old_topic else return not topic.is_edited and topic.editor_id is none
    is_changed = topic.wording != was.wording
    is_by_another = is_changed and user_id != was.author_id
    topic.is_edited == (was.is_edited or is_changed)
      and if is_by_another { topic.editor_id == user_id } else { topic.editor_id == was.editor_id }
  })
}

// ## Holds

fn check_holds(before: State, after: State, edit tx: saved_state.Tx) {
  kept_hold_starts = tx.keeps_rule(
    "a topic is held just once, if it's posted after people have started voting",
    late_topics_are_held(before, after, tx.now),
  )
  proved require kept_hold_starts

  kept_hold_ends = tx.keeps_rule(
    "only its author or a facilitator ends a topic's hold early",
    holds_run_their_time(before, after, tx.user_id, tx.now),
  )
  proved require kept_hold_ends
}

fn late_topics_are_held(before: State, after: State, now: Moment) -> Bool {
  after.holds.all_changes(before.holds, (key, _, new_hold) => {
    hold = new_hold else return true
    is_posted_late(before, after, key) and hold.ends_at == now + 5m
  })
    and after.topics.all_changes(before.topics, (key, _, _) => {
      after.holds.has(key) or not is_posted_late(before, after, key)
    })
}

fn is_posted_late(before: State, after: State, key: (Text, Int)) -> Bool {
  current = before.teams.get(key.0)?.meeting else return false
  after.topics.has(key)
    and not before.topics.has(key)
    and before.is_voting(key.0, current)
    and before.voter_count(key.0, current) > 0
}

fn holds_run_their_time(before: State, after: State, user_id: Str, now: Moment) -> Bool {
  after.holds.all_changes(before.holds, (key, old_hold, _) => {
    hold = old_hold else return true
    hold.ends_at <= now
      or before.topics.get(key)?.author_id == user_id
      or before.is_facilitator(key.0, user_id)
  })
}

// ## Ballots

fn check_ballots(before: State, after: State, edit tx: saved_state.Tx) {
  kept_allowance =
    tx.keeps_rule("nobody spends more than their allowance", ballots_fit(before, after))
  proved require kept_allowance

  kept_own_ballots = tx.keeps_rule(
    "only you change your votes, and only while the voting is open",
    ballots_are_the_voters(before, after, tx.user_id),
  )
  proved require kept_own_ballots
}

// This could be broken by a larger ballot or by a smaller allowance.
fn ballots_fit(before: State, after: State) -> Bool {
  after.ballots.all_changes(before.ballots, ((team_id, number, _), _, new_ballot) => {
    stored = new_ballot else return true
    after.meetings.get((team_id, number)) is some(meeting)
      and ballot_box.opened(stored).picks.size <= meeting.plan.allowance
  })
    and after.meetings.all_changes(
      before.meetings,
      ((team_id, number), old_meeting, new_meeting) => {
        was = old_meeting else return true
        allowance = new_meeting?.plan.allowance else return false
        allowance >= was.plan.allowance or ballot_box.all_fit(after, team_id, number, allowance)
      },
    )
}

fn ballots_are_the_voters(before: State, after: State, user_id: Str) -> Bool {
  after.ballots.all_changes(before.ballots, ((team_id, number, voter_id), _, new_ballot) => {
    if closes_voting(before, after, team_id, number) { return new_ballot is none }
    voter_id == user_id and before.is_member(team_id, user_id) and after.is_voting(team_id, number)
  })
}

// ## The count

fn check_count(before: State, after: State, edit tx: saved_state.Tx) {
  kept_ranking = tx.keeps_rule(
    "closing the voting ranks every waiting topic by its carried and new votes",
    closing_ranks_every_topic(before, after),
  )
  proved require kept_ranking

  kept_tallies = tx.keeps_rule(
    "new votes are added on top when the voting closes",
    tallies_follow_ballots(before, after),
  )
  proved require kept_tallies

  kept_result = tx.keeps_rule("a vote's result never changes", results_are_final(before, after))
  proved require kept_result

  kept_counted_votes =
    tx.keeps_rule("only a discussed topic loses its votes", votes_are_kept(before, after))
  proved require kept_counted_votes
}

fn closing_ranks_every_topic(before: State, after: State) -> Bool {
  after.meetings.all_changes(before.meetings, ((team_id, number), old_meeting, new_meeting) => {
    count = new_meeting?.count else return true
    old_meeting?.count is not none
      or count.ranking == agenda.rank(counting.standings_by_group(before, team_id, number))
  })
}

// A topic gains nothing but what the ballots give it, and no waiting topic is missed.
fn tallies_follow_ballots(before: State, after: State) -> Bool {
  after.topics.all_changes(before.topics, ((team_id, _), old_topic, new_topic) => {
    topic = new_topic else return true
    was = old_topic else return topic.tallies.is_empty()
    topic.tallies == was.tallies
      or (before.teams.get(team_id) is some(team)
        and closes_voting(before, after, team_id, team.meeting))
  })
    and after.meetings.all_changes(before.meetings, ((team_id, number), _, _) => {
      not closes_voting(before, after, team_id, number)
        or counting.standings_by_topic(before, team_id, number).all(standing => {
          after.topics.get((team_id, standing.topic))?.votes() == standing.total()
        })
    })
}

fn results_are_final(before: State, after: State) -> Bool {
  after.meetings.all_changes(before.meetings, (_, old_meeting, new_meeting) => {
    was = old_meeting else return true
    was.stage is :voting or (was.stage is :discussing and new_meeting?.count == was.count)
  })
}

fn votes_are_kept(before: State, after: State) -> Bool {
  after.topics.all_changes(before.topics, (_, old_topic, new_topic) => {
    (new_topic?.votes() else 0) >= (old_topic?.votes() else 0)
      or new_topic?.discussed_in is not none
  })
}

fn State.is_voting(self, team_id: Str, number: Int) -> Bool {
  @meetings.get((team_id, number))?.stage == :voting
}

fn closes_voting(before: State, after: State, team_id: Str, number: Int) -> Bool {
  before.is_voting(team_id, number) and not after.is_voting(team_id, number)
}

// ## Groups

fn check_groups(before: State, after: State, edit tx: saved_state.Tx) {
  kept_regrouping = tx.keeps_rule(
    "only a facilitator merges or splits topics, and only while the voting is open",
    facilitators_make_groups(before, after, tx.user_id),
  )
  proved require kept_regrouping
}

fn facilitators_make_groups(before: State, after: State, user_id: Str) -> Bool {
  after.groups.all_changes(before.groups, ((team_id, _), _, _) => {
    current = before.teams.get(team_id)?.meeting else return false
    before.is_facilitator(team_id, user_id)
      and before.is_voting(team_id, current)
      and after.is_voting(team_id, current)
  })
}

// ## Meetings

fn check_meetings(before: State, after: State, edit tx: saved_state.Tx) {
  kept_facilitation = tx.keeps_rule(
    "only a facilitator runs a meeting",
    facilitators_run_meetings(before, after, tx.user_id),
  )
  proved require kept_facilitation

  kept_stages = tx.keeps_rule(
    "a meeting begins with its voting, and then has the agenda that was planned",
    meetings_begin_as_planned(before, after),
  )
  proved require kept_stages

  kept_agenda = tx.keeps_rule(
    "a meeting that's under way keeps its plan and its topics",
    agendas_only_grow(before, after),
  )
  proved require kept_agenda

  kept_ticks = tx.keeps_rule(
    "a facilitator ticks off topics, on the agenda of a meeting that's under way",
    ticks_follow_agenda(before, after, tx.user_id),
  )
  proved require kept_ticks
}

fn facilitators_run_meetings(before: State, after: State, user_id: Str) -> Bool {
  after.meetings.all_changes(before.meetings, ((team_id, _), _, _) => {
    after.is_facilitator(team_id, user_id)
  })
}

fn meetings_begin_as_planned(before: State, after: State) -> Bool {
  after.meetings.all_changes(before.meetings, (_, old_meeting, new_meeting) => {
    meeting = new_meeting else return true
    was = old_meeting else return meeting.stage is :voting and meeting.extra_slots == 0
    was.stage is not :voting
      or (meeting.stage is not :finished and meeting.extra_slots == was.extra_slots)
  })
}

// An agenda could shrink by having less room, or by one of its topics being withdrawn.
fn agendas_only_grow(before: State, after: State) -> Bool {
  after.meetings.all_changes(before.meetings, (_, old_meeting, new_meeting) => {
    was = old_meeting else return true
    was.stage is :voting
      or (new_meeting is some(meeting)
        and meeting.plan == was.plan
        and meeting.extra_slots >= was.extra_slots)
  })
    and after.topics.all_changes(before.topics, ((team_id, number), _, new_topic) => {
      if new_topic is not none { return true }
      current = before.teams.get(team_id)?.meeting else return true
      count = before.meetings.get((team_id, current))?.count else return true
      count.ranking.all(standing => standing.topic != number)
    })
}

fn ticks_follow_agenda(before: State, after: State, user_id: Str) -> Bool {
  after.topics.all_changes(before.topics, ((team_id, topic), old_topic, new_topic) => {
    match (old_topic?.discussed_in, new_topic?.discussed_in) {
      (none, some(number)) | (some(number), none) => {
        before.is_facilitator(team_id, user_id)
          and before.meetings.get((team_id, number)) is some(meeting)
          and meeting.stage is :discussing
          and meeting.has_on_agenda(topic)
      }
      (was, now) => was == now
    }
  })
}
