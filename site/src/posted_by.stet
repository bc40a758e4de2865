// The voting board's choice of whose topics to show. It never leaves the page.
import locale
import unicode
import widgets/floating
import widgets/menus
import ../../src/topics { ShownTopic }
import ./cards { Card }

// This has their name, since they stay chosen after their last topic has gone.
pub data Person { key id: Text, name: Text }

pub type Choice = anyone | me | other(Person)

pub fn Choice.keeps(self, card: Card) -> Bool {
  @covers(card.lead) or card.merged.any(topic => @covers(topic))
}

fn Choice.covers(self, topic: ShownTopic) -> Bool {
  match self {
    :anyone => true
    :me => topic.is_mine
    :other(person) => topic.author_id == person.id
  }
}

fn Choice.label(self, waiting: [ShownTopic]) -> Text {
  count = waiting.count(topic => @covers(topic))
  match self {
    :anyone => "Anyone"
    :me => "Me ({count})"
    :other(person) => "{person.name} ({count})"
  }
}

// Everyone else who has signed a topic or is chosen, in order of name.
fn others(waiting: [ShownTopic], chosen: Choice) -> List<Person> {
  var by_id = Map<Text, Person>()
  if chosen is :other(person) { by_id[person.id] = person }
  for topic in waiting {
    if not topic.is_mine and topic.author_id is some(id) and topic.author is some(name) {
      by_id[id] = Person { id, name }
    }
  }

  // Going by id first keeps two people who share a name from swapping places as topics go.
  var people = by_id.values().sorted_by(person => person.id[..])
  locale.sort_by(edit people, person => unicode.name_key(person.name))
  people
}

pub view PostedByMenu(waiting: List<ShownTopic>, edit chosen: Choice) {
  <menus.Select
    class="posted-by"
    aria-label="Posted by"
    popup_label="People"
    placement={floating.Placement { align: :end }}
  >
    view label() {
      <span class="muted">"Posted by"</span>
      <span class="chosen">{@chosen.label(waiting)}</span>
    }
    <Offer choice={:anyone} waiting={waiting} chosen={edit @chosen}/>
    <Offer choice={:me} waiting={waiting} chosen={edit @chosen}/>
    for person in others(waiting, @chosen) {
      <Offer choice={:other(person)} waiting={waiting} chosen={edit @chosen}/>
    }
  </menus.Select>
}

view Offer(choice: Choice, waiting: List<ShownTopic>, edit chosen: Choice) {
  <menus.Option selected={choice == @chosen} on.click={@chosen = choice}>
    <span class="offer">{choice.label(waiting)}</span>
  </menus.Option>
}
