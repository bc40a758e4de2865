// Merging duplicate topics into a group, and splitting one out again. Votes stay on the topics, so
// neither step has to look at a ballot, and a wrong merge can be undone exactly.
import calls { Seen }
import server/backend { Now, User }
import ./access { Member }
import ./holds
import ./meetings { open_for_voting }
import ./model/group { Group, group_capacity }
import ./state { State }

// A merge or a split depends on these, for each topic in the groups that it showed.
pub data Heading { number: Int, title: Text }

// `first` and `second` each stand for their whole group, if they're in one.
export mutation merge(
  user: User,
  now: Now,
  edit db: State,
  team_id: Text,
  meeting: Int,
  first: Int,
  second: Int,
  first_seen: Seen<List<Heading>>,
  second_seen: Seen<List<Heading>>,
) {
  spec is_allowed = may_regroup(old db, user, team_id, meeting)
    and is_as_shown(old db, team_id, first, first_seen.value)
    and is_as_shown(old db, team_id, second, second_seen.value)
    and not (old db).are_together(team_id, first, second)
    and not ((old db).holds.row((team_id, first)) is some(hold) and now < hold.ends_at)
    and not ((old db).holds.row((team_id, second)) is some(other) and now < other.ends_at)
    and first_seen.value.size + second_seen.value.size <= 20

  claim if (old db).is_valid() { succeeds == is_allowed }

  // The two become one flat group, and no other changes.
  claim if (old db).is_valid() and succeeds {
    every one: Int {
      every other: Int {
        db.are_together(team_id, one, other)
          == ((old db).are_together(team_id, one, other)
            or (is_with_either(old db, team_id, one, first, second)
              and is_with_either(old db, team_id, other, first, second)))
      }
    }
  }

  // So no ballot changes, and nor do any topic's votes or its wait.
  claim db.differs_only_in_groups_and_holds(old db)
  claim if succeeds { holds.has_lost_ended(old db, db, team_id, now) }

  caller = access.facilitator(db, user, team_id)
  _ = open_for_voting(db, caller, meeting)
  ours = group_as_seen(db, caller, first, first_seen)
  theirs = group_as_seen(db, caller, second, second_seen)
  if ours.has(second) { fail calls.invalid("Those topics are already together.") }
  if holds.is_held(db, team_id, first, now) or holds.is_held(db, team_id, second, now) {
    fail calls.invalid("A topic can't be merged until it opens for votes.")
  }

  if ours.size + theirs.size > group_capacity {
    fail calls.invalid("A group can have up to {group_capacity} topics.")
  }

  // The job that does this may be late, and the clock could then be put back.
  holds.remove_ended(edit db, team_id, now)
  save(edit db, team_id, Group { topics: (ours + theirs).sorted() })
}

export mutation split(
  user: User,
  edit db: State,
  team_id: Text,
  meeting: Int,
  topic: Int,
  seen: Seen<List<Heading>>,
) {
  spec is_allowed = may_regroup(old db, user, team_id, meeting)
    and is_as_shown(old db, team_id, topic, seen.value)
    and seen.value.size > 1

  claim if (old db).is_valid() { succeeds == is_allowed }

  // The topic leaves by itself, and all the others stay as they were.
  claim if (old db).is_valid() and succeeds {
    every one: Int {
      every other: Int {
        db.are_together(team_id, one, other)
          == (one == other
            or (one != topic and other != topic and (old db).are_together(team_id, one, other)))
      }
    }
  }

  claim db.differs_only_in_groups(old db)

  caller = access.facilitator(db, user, team_id)
  _ = open_for_voting(db, caller, meeting)
  rest = group_as_seen(db, caller, topic, seen).filter(other => other != topic)
  match rest {
    [] => fail calls.invalid("That topic isn't in a group.")
    [last] => db.groups.remove((team_id, last))
    else => save(edit db, team_id, Group { topics: rest })
  }

  db.groups.remove((team_id, topic))
}

fn group_as_seen(db: State, caller: Member, topic: Int, seen: Seen<List<Heading>>) -> List<Int> {
  _ = access.waiting_topic(db, caller, topic)
  group = db.group_of(caller.team_id, topic)
  seen.check_unchanged(group.map(number => {
    Heading { number, title: access.topic_of(db, caller, number).wording.title }
  }))

  group
}

fn save(edit db: State, team_id: Str, group: Group) {
  claim db.differs_only_in_groups(old db)
  claim has_saved(old db, db, team_id, group, group.topics)

  for done, topic in group.topics {
    invariant has_saved(old db, db, team_id, group, group.topics[..done])

    db.groups.put((team_id, topic), group)
  }
}

spec fn has_saved(before: State, after: State, team_id: Str, group: Group, topics: [Int]) -> Bool {
  every key: (Text, Int) {
    if key.0 == team_id and topics.has(key.1) {
      identical(after.groups.row(key), some(group))
    } else {
      identical(after.groups.row(key), before.groups.row(key))
    }
  }
}

spec fn may_regroup(db: State, user: User, team_id: Str, meeting: Int) -> Bool {
  db.memberships.row((team_id, user.id))?.role == :facilitator
    and db.meetings.row((team_id, meeting))?.stage == :voting
}

// The topic is waiting, and its group still has just these topics, with these titles.
spec fn is_as_shown(db: State, team_id: Str, topic: Int, shown: [Heading]) -> Bool {
  numbers = shown.map(it => it.number)
  db.topics.row((team_id, topic)) is some(saved)
    and saved.discussed_in is none
    and (if db.groups.row((team_id, topic)) is some(group) {
      numbers == group.topics
    } else {
      numbers == [topic]
    })
    and every heading in shown {
      db.topics.row((team_id, heading.number))?.wording.title == heading.title
    }
}

spec fn is_with_either(db: State, team_id: Str, topic: Int, first: Int, second: Int) -> Bool {
  db.are_together(team_id, first, topic) or db.are_together(team_id, second, topic)
}
