// Something that the team has agreed to do.

pub type ActionText = Text
  where not it.is_blank() and it.char_count() <= 200, "Say what to do, in up to 200 characters."

pub data Commitment { text: ActionText, owner_id: Text? = none }

pub data ActionItem { commitment: Commitment, agreed_at: Moment, is_done: Bool = false }
