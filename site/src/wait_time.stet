// How long a topic has been waiting, in words.
import locale

// Counts days on the reader's calendar. Their clock may be behind the server's, so it stops at 0.
pub fn days_between(start: Moment, end: Moment) -> Int {
  (some(first), some(last)) = (locale.local_date(start), locale.local_date(end)) else return 0
  max(0, last.day_number() - first.day_number())
}

pub fn length(days: Int) -> Text {
  match days {
    0 => "less than a day"
    1..=13 => days.with_noun("day", "days")
    else => "{days / 7} weeks"
  }
}

expect [0, 1, 13, 14, 20, 21].map(length)
  == ["less than a day", "1 day", "13 days", "2 weeks", "2 weeks", "3 weeks"]

pub fn describe(days: Int, missed: Int) -> Text {
  if missed == 0 {
    length(days)
  } else {
    "{length(days)}, through {missed.with_noun("retro", "retros")}"
  }
}
