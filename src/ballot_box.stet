// The only code that looks inside a ballot. Any export may give a member their own. main.stet keeps
// the rest for the count and the rules, so a query that called it wouldn't compile.
import server/private_rows { Private }
import ./access { Member }
import ./model/meeting { Allowance, Ballot }
import ./state { State }

pub fn own_ballot(db: State, caller: Member, meeting: Int) -> Ballot {
  claim result.picks.is_empty()
    or db.ballots().row((caller.team_id, meeting, caller.id))?.owner == caller.id

  stored = db.ballots().get((caller.team_id, meeting, caller.id)) else return Ballot {}
  stored.read(private_rows.read_as(caller.id)) else Ballot {}
}

// The count and the rules both call this, so only its claims would notice a mistake in it.
pub fn votes_on(db: State, team_id: Str, meeting: Int, topic: Int) -> Size {
  claim result == times_picked(db, team_id, meeting, topic)
  claim (result > 0) == any voter_id: Text { picks_of(db, team_id, meeting, voter_id).has(topic) }

  keys = db.ballots().keys_in(:under((team_id, meeting)))
  prove every key in keys {
    ballot_at(db, key).votes_on(topic)
      == picks_of(db, team_id, meeting, key.2).count(pick => pick == topic)
  }

  prove every voter_id: Text {
    if picks_of(db, team_id, meeting, voter_id).has(topic) {
      any key in keys { key.2 == voter_id }
    }
  }

  keys.sum(key => ballot_at(db, key).votes_on(topic))
}

pub fn all_fit(db: State, team_id: Str, meeting: Int, allowance: Allowance) -> Bool {
  claim result
    == every voter_id: Text { picks_of(db, team_id, meeting, voter_id).size <= allowance }

  db.ballots()
    .keys_in(:under((team_id, meeting)))
    .all(key => ballot_at(db, key).picks.size <= allowance)
}

fn ballot_at(db: State, key: (Text, Int, Text)) -> Ballot {
  opened(db.ballots().get(key) else panic("its key was just listed"))
}

pub fn opened(stored: Private<Ballot>) -> Ballot {
  stored.read(private_rows.read_as(stored.owner)) else panic("it's read as its owner")
}

// What someone has voted for. Claims use this, and not the code above.
pub spec fn picks_of(db: State, team_id: Str, meeting: Int, voter_id: Str) -> [Int] {
  stored = db.ballots().row((team_id, meeting, voter_id)) else return []
  stored.read(private_rows.read_as(stored.owner))?.picks else []
}

pub spec fn times_picked(db: State, team_id: Str, meeting: Int, topic: Int) -> Int {
  db.ballots().keys_in(:under((team_id, meeting))).sum(key => {
    picks_of(db, team_id, meeting, key.2).count(pick => pick == topic)
  })
}
