// A team, and the people in it.
import server/store

pub type TeamName = Text
  where not it.is_blank() and it.char_count() <= 60, "Enter a name of up to 60 characters."

// `meeting` is the number of the current one.
pub data Team { name: TeamName, meeting: Int = 1, topics_posted: Int = 0 }

// An applicant has asked to join, and sees nothing of the team until a facilitator lets them in.
pub type TeamRole = applicant | member | facilitator

// Anyone can choose any name, so facilitators are shown the email address too. `since` is when they
// were let in, or for an applicant, when they asked.
pub data Membership { role: TeamRole, email: Text, since: Moment }

pub data MembershipIndexes { user: store.Index<Text>, facilitated_team: store.Index<Text> }

pub MembershipIndexes is store.Indexes<(Text, Text), Membership> {
  fn add_keys(edit self, key: (Text, Text), membership: Membership) {
    (team_id, user_id) = key
    @user.add(user_id)
    if membership.role is :facilitator { @facilitated_team.add(team_id) }
  }
}
