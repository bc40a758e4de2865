// A card shows a whole group, or a topic that's alone and so leads itself.
import ../../src/groups { Heading }
import ../../src/results { Placing }
import ../../src/topics { ShownTopic }

// `merged` is the rest of the group, oldest first.
pub data Card { lead: ShownTopic, merged: List<ShownTopic> = [] }

// Both lists are oldest first, so a lead comes before the rest of its group.
pub fn of(waiting: [ShownTopic]) -> List<Card> {
  var by_lead = Map<Int, Card>()
  for topic in waiting {
    if edit by_lead.get(topic.lead) is some(card) {
      card.merged.push(topic)
    } else {
      by_lead[topic.number] = Card { lead: topic }
    }
  }

  by_lead.values()
}

pub fn of_placing(placing: Placing) -> Card { Card { lead: placing.lead, merged: placing.merged } }

pub fn Card.topics(self) -> List<ShownTopic> { [@lead] + @merged }

pub fn Card.has(self, number: Int) -> Bool {
  @lead.number == number or @merged.any(it => it.number == number)
}

pub fn Card.headings(self) -> List<Heading> {
  @topics().map(it => Heading { number: it.number, title: it.wording.title })
}

pub fn Card.carried(self) -> Int { @lead.tallies.sum() + @merged.sum(it => it.tallies.sum()) }

pub data Section { key heading: Text, cards: List<Card> }

// The voting board's sections, without any that's empty. `board` is oldest first.
pub fn in_sections(board: [Card]) -> List<Section> {
  fresh = board.filter(card => card.lead.tallies.is_empty())
  carried_over = board
    .filter(card => not card.lead.tallies.is_empty())
    .sorted_by(card => (-card.carried(), card.lead.number))

  var sections = List<Section>()
  if not fresh.is_empty() {
    sections.push(Section { heading: "New this time", cards: fresh })
  }

  if not carried_over.is_empty() {
    sections.push(Section { heading: "Carried over", cards: carried_over })
  }

  sections
}
