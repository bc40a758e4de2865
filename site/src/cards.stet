// The voting board has a card for each group, and for each topic that's alone.
import ../../src/groups { Heading }
import ../../src/topics { TopicCard }

// `merged` is the group's other topics, oldest first.
pub data Card { lead: TopicCard, merged: List<TopicCard> = [] }

// Both lists are oldest first, so a lead comes before the rest of its group.
pub fn of(waiting: [TopicCard]) -> List<Card> {
  var by_lead = Map<Int, Card>()
  for topic in waiting {
    if edit by_lead.get(topic.lead) is some(card) {
      card.merged.push(topic)
    } else {
      by_lead[topic.number] = Card { lead: topic }
    }
  }

  by_lead.values()
}

pub fn Card.topics(self) -> List<TopicCard> { [@lead] + @merged }

pub fn Card.has(self, number: Int) -> Bool {
  @lead.number == number or @merged.any(it => it.number == number)
}

pub fn Card.headings(self) -> List<Heading> {
  @topics().map(it => Heading { number: it.number, title: it.wording.title })
}

pub fn Card.carried(self) -> Int { @lead.tallies.sum() + @merged.sum(it => it.tallies.sum()) }
