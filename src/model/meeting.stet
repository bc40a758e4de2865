// One retrospective. A team's meetings are numbered from 1, and only the latest isn't finished.
import time

pub type Slots = Int where 1 <= it <= 50, "Choose from 1 to 50 topics."
pub type Allowance = Int where 1 <= it <= 20, "Choose from 1 to 20 votes."

// `slots` is how many topics will fit, and `allowance` is how many votes each member has. The date
// is only shown, and doesn't close the voting.
pub data Plan { slots: Slots = 3, allowance: Allowance = 5, date: time.Date? = none }

pub type Stage = voting | discussing | finished

pub data Meeting { plan: Plan, stage: Stage = :voting }
