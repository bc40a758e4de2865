// One retrospective. A team's meetings are numbered from 1, and only the latest isn't finished.
import time
import ./agenda { Standing }

pub type Slots = Int where 1 <= it <= 50, "Choose from 1 to 50 topics."
pub type Allowance = Int where 1 <= it <= 20, "Choose from 1 to 20 votes."

// `slots` is how many topics will fit, and `allowance` is how many votes each member has. The date
// is only shown, and doesn't close the voting.
pub data Plan { slots: Slots = 3, allowance: Allowance = 5, date: time.Date? = none }

pub type Stage = voting | discussing | finished

// How the voting came out. `ranking` has every topic that was waiting, best first, with each group
// as one.
pub data Count { ranking: List<Standing>, voters: Int, closed_at: Moment }

// `extra_slots` counts the topics that were added because there was time to spare.
pub data Meeting { plan: Plan, stage: Stage = :voting, count: Count? = none, extra_slots: Size = 0 }
  where (stage == :voting) == (count is none)

pub fn Meeting.agenda(self) -> List<Standing> {
  counted = @count else return []
  agenda.chosen(counted.ranking, @plan.slots + @extra_slots)
}

pub fn Meeting.left_over(self) -> List<Standing> {
  counted = @count else return []
  agenda.left_over(counted.ranking, @plan.slots + @extra_slots)
}

pub fn Meeting.has_on_agenda(self, topic: Int) -> Bool {
  claim result
    == (@count is some(counted) and any place in 0..counted.ranking.size {
      place < @plan.slots + @extra_slots
        and (counted.ranking[place].topic == topic or counted.ranking[place].merged.has(topic))
    })

  @agenda().any(standing => standing.covers(topic))
}

pub fn Meeting.counted_in_group(self, topic: Int) -> Bool {
  claim result
    == (@count is some(counted) and any standing in counted.ranking {
      standing.merged.has(topic) or (standing.topic == topic and standing.merged.size > 0)
    })

  @count is some(counted)
    and counted.ranking.any(standing => not standing.merged.is_empty() and standing.covers(topic))
}

pub type VoteCount = Int where 0 <= it <= 20, "Choose up to 20 votes."

// One member's votes in one meeting. `picks` has a topic's number once for each vote on it.
pub data Ballot { picks: List<Int> = [] }

pub fn Ballot.votes_on(self, topic: Int) -> Size { @picks.count(pick => pick == topic) }

// Returns this ballot with `count` votes on the topic, or none if that would overspend.
pub fn Ballot.with_votes(self, topic: Int, count: VoteCount, allowance: Allowance) -> Ballot? {
  claim (result is none) == (@picks.size - @votes_on(topic) + count > allowance)
  claim if result is some(changed) {
    changed.picks.size <= allowance and changed.votes_on(topic) == count and every other: Int {
      other == topic or changed.votes_on(other) == @votes_on(other)
    }
  }

  claim if result is some(changed) {
    every pick in changed.picks { pick == topic or @picks.has(pick) }
  }

  picks = @picks.filter(pick => pick != topic) + List.filled(count, topic)
  if picks.size <= allowance { Ballot { picks } } else { none }
}
