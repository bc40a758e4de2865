// Something that a member would like the team to talk about.
import server/store

pub type Title = Text
  where not it.is_blank() and it.char_count() <= 120, "Enter a topic of up to 120 characters."

pub type Details = Text where it.char_count() <= 1_000, "Keep the details to 1,000 characters."
pub type Notes = Text where it.char_count() <= 2_000, "Keep the notes to 2,000 characters."

pub type Kind = annoyance | idea | question | win

pub data Wording { title: Title, details: Details = "", kind: Kind = :annoyance }

pub data Topic {
  wording: Wording,
  author_id: Text,
  hides_author: Bool,
  posted_at: Moment,
  first_meeting: Int,        // The first one whose voting it's in.
  tallies: List<Size> = [],  // The votes that it gained in that meeting, and in each one since.
  discussed_in: Int? = none,
  notes: Notes = "",
  is_edited: Bool = false,
  editor_id: Text? = none,  // The latest to change its wording, other than its author.
}

// This leaves out any votes that are still sealed.
pub fn Topic.votes(self) -> Size {
  if @discussed_in is none { @tallies.sum() } else { 0 }
}

pub fn Topic.reworded(self, wording: Wording, user_id: Str) -> Topic {
  if wording == @wording { return self }
  editor_id = if user_id == @author_id { @editor_id } else { some(Text(user_id)) }
  Topic { ..self, wording, is_edited: true, editor_id }
}

// Closing the voting rewrites every topic on a team's board in one change, which the store limits
// to 64 MiB. This many take about 25 MB, if they all have the longest words and notes.
pub const board_capacity = 2_000

// By team, and by team and meeting.
pub data TopicIndexes { waiting: store.Index<Text>, discussed: store.Index<(Text, Int)> }

pub TopicIndexes is store.Indexes<(Text, Int), Topic> {
  fn add_keys(edit self, key: (Text, Int), topic: Topic) {
    match topic.discussed_in {
      none => @waiting.add(key.0)
      some(meeting) => @discussed.add((key.0, meeting))
    }
  }
}

// A pause before a topic opens for votes, in which it can still be retitled or withdrawn.
pub data Hold { ends_at: Moment }

pub const hold_time = 5m

pub data HoldIndexes { ends: store.Due }

pub HoldIndexes is store.Indexes<(Text, Int), Hold> {
  fn add_keys(edit self, _key: (Text, Int), hold: Hold) { @ends.add(hold.ends_at) }
}
