// Merging duplicate topics into a group, and splitting one out again. Votes stay on the topics, so
// neither step has to look at a ballot, and a wrong merge can be undone exactly.
import calls { Seen }
import server/backend { Now, User }
import ./access { Member }
import ./holds
import ./meetings { open_for_voting }
import ./model/group { Group, group_capacity }
import ./state { State }

// A merge or a split depends on these, for each topic in the groups that it showed.
pub data Heading { number: Int, title: Text }

// `first` and `second` each stand for their whole group, if they're in one.
export mutation merge(
  user: User,
  now: Now,
  edit db: State,
  team_id: Text,
  meeting: Int,
  first: Int,
  second: Int,
  first_seen: Seen<List<Heading>>,
  second_seen: Seen<List<Heading>>,
) {
  caller = access.facilitator(db, user, team_id)
  _ = open_for_voting(db, caller, meeting)
  ours = group_as_seen(db, caller, first, first_seen)
  theirs = group_as_seen(db, caller, second, second_seen)
  if ours.has(second) { fail calls.invalid("Those topics are already together.") }
  if holds.is_held(db, team_id, first, now) or holds.is_held(db, team_id, second, now) {
    fail calls.invalid("A topic can't be merged until it opens for votes.")
  }

  if ours.size + theirs.size > group_capacity {
    fail calls.invalid("A group can have up to {group_capacity} topics.")
  }

  // The job that does this may be late, and the clock could then be put back.
  holds.remove_ended(edit db, team_id, now)
  save(edit db, team_id, Group { topics: (ours + theirs).sorted() })
}

export mutation split(
  user: User,
  edit db: State,
  team_id: Text,
  meeting: Int,
  topic: Int,
  seen: Seen<List<Heading>>,
) {
  caller = access.facilitator(db, user, team_id)
  _ = open_for_voting(db, caller, meeting)
  rest = group_as_seen(db, caller, topic, seen).filter(other => other != topic)
  match rest {
    [] => fail calls.invalid("That topic isn't in a group.")
    [last] => db.groups.remove((team_id, last))
    else => save(edit db, team_id, Group { topics: rest })
  }

  db.groups.remove((team_id, topic))
}

fn group_as_seen(db: State, caller: Member, topic: Int, seen: Seen<List<Heading>>) -> List<Int> {
  _ = access.waiting_topic(db, caller, topic)
  group = db.group_of(caller.team_id, topic)
  seen.check_unchanged(group.map(number => {
    Heading { number, title: access.topic_of(db, caller, number).wording.title }
  }))

  group
}

fn save(edit db: State, team_id: Str, group: Group) {
  for topic in group.topics { db.groups.put((team_id, topic), group) }
}
