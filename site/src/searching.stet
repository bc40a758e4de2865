// Finding topics on the board. This looks only at their numbers and words, and never leaves the
// page.
import unicode
import ../../src/topics { ShownTopic }
import ./cards { Card }

pub type Search = everything | number(Int) | words(Text)

pub fn read(typed: Str) -> Search {
  text = unicode.trim(typed)
  if text.is_empty() { return :everything }
  if text.strip_prefix("#")?.parse_digits(10) is some(number) { return :number(number) }
  :words(unicode.fold_simple(text))
}

pub fn Search.keeps(self, card: Card) -> Bool {
  @finds(card.lead) or card.merged.any(topic => @finds(topic))
}

fn Search.finds(self, topic: ShownTopic) -> Bool {
  match self {
    :everything => true
    :number(number) => topic.number == number
    :words(words) => unicode.fold_simple(topic.wording.title).contains(words)
      or unicode.fold_simple(topic.wording.details).contains(words)
  }
}

pub const hint = "Search for words, or a number like #12"
pub const no_matches = "Nothing matches your search."
