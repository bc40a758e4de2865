// A topic that's posted once people have started voting is held for a while. Nobody can vote for
// it, so it can be retitled or withdrawn without a look at anyone's ballot.
import server/jobs
import ./state { database, State }

// A hold that has run out counts for nothing, even if its row hasn't been removed yet.
pub fn is_held(db: State, team_id: Str, topic: Int, now: Moment) -> Bool {
  db.holds.get((team_id, topic)) is some(hold) and now < hold.ends_at
}

// Once its row has gone, a hold can't come back, even if the clock is put back.
pub fn remove_ended(edit db: State, team_id: Str, now: Moment) {
  claim db.differs_only_in_holds(old db)
  claim has_lost_ended(old db, db, team_id, now)

  ended = db.holds.keys_in(:under(team_id)).filter(key => not is_held(db, team_id, key.1, now))
  for done, key in ended {
    invariant every other: (Text, Int) {
      if ended[..done].has(other) {
        db.holds.row(other) is none
      } else {
        identical(db.holds.row(other), (old db).holds.row(other))
      }
    }

    db.holds.remove(key)
  }
}

// All of the team's holds that have run out are gone, and no others.
pub spec fn has_lost_ended(before: State, after: State, team_id: Str, now: Moment) -> Bool {
  every key: (Text, Int) {
    if key.0 == team_id and before.holds.row(key) is some(hold) and hold.ends_at <= now {
      after.holds.row(key) is none
    } else {
      identical(after.holds.row(key), before.holds.row(key))
    }
  }
}

// Runs until the server stops. Each removal is what makes the open boards offer the vote.
pub fn remove_as_they_end() {
  jobs.when_due(
    database,
    db => db.holds.times(it => it.ends),
    (db, tx, key) => { remove_ended(edit db, key.0, tx.now) },
  )
}
