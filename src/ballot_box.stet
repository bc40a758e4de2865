// The only code that looks inside a ballot. Any export may give a member their own. main.stet keeps
// the rest for the count and the rules, so a query that called it wouldn't compile.
import server/private_rows { Private }
import ./access { Member }
import ./model/meeting { Ballot }
import ./state { State }

pub fn own_ballot(db: State, caller: Member, meeting: Int) -> Ballot {
  claim result.picks.is_empty()
    or db.ballots.row((caller.team_id, meeting, caller.id))?.owner == caller.id

  stored = db.ballots.get((caller.team_id, meeting, caller.id)) else return Ballot {}
  stored.read(private_rows.read_as(caller.id)) else Ballot {}
}

pub fn votes_on(db: State, team_id: Str, meeting: Int, topic: Int) -> Size {
  db.ballots_in(team_id, meeting).sum(stored => opened(stored).votes_on(topic))
}

pub fn all_fit(db: State, team_id: Str, meeting: Int, allowance: Int) -> Bool {
  db.ballots_in(team_id, meeting).all(stored => opened(stored).picks.size <= allowance)
}

pub fn opened(stored: Private<Ballot>) -> Ballot {
  stored.read(private_rows.read_as(stored.owner)) else panic("it's read as its owner")
}
