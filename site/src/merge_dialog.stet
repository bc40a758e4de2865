// Where a facilitator chooses what to merge a card with, and confirms it.
import calls { Seen }
import widgets/combobox
import widgets/dialog
import ../../src/groups
import ./cards { Card }
import ./searching

// This is open while `number` is one of the board's topics. It's drawn outside the cards, so that
// if someone else merges that card away, the question stays and its answer is refused.
pub view MergeDialog(team_id: Text, meeting: Int, board: List<Card>, edit number: Int?) {
  action merge(first: Card, second: Card) {
    overlap if running

    @number = none
    detail = "{named(first)} will share a card with {named(second)}, and their votes will count together. You can split them again whenever the voting is open."
    if not await dialog.confirm("Merge these topics?", detail, accept: "Merge") { return }

    // allow(unchecked-edit): these are the copies that the question named, which no refresh changes
    (ours, theirs) = (Seen.of(first.headings()), Seen.of(second.headings()))
    await Server.groups.merge(team_id, meeting, first.lead.number, second.lead.number, ours, theirs)
  }

  if @number is some(number) and board.first_where(it => it.has(number)) is some(card) {
    <Chooser
      card={card}
      others={board.filter(it => not it.has(number))}
      on.choose={merge(card, value)}
      on.close={@number = none}
    />
  }
}

fn named(card: Card) -> Text {
  card.topics().map(topic => "#{topic.number} “{topic.wording.title}”").join(" + ")
}

view Chooser(card: Card, others: List<Card>, on.choose: Card, on.close) {
  var typed = ""
  live search = searching.read(@typed)
  live found = others.filter(other => @search.keeps(other))
  live list = combobox.choices(
    @found,
    disabled: @found.filter(other => other.lead.is_held),
    mode: :always_open,
    on.pick: on.choose(value),
  )

  <dialog.Dialog aria-label="Merge topics" class="form-dialog" on.close={on.close()}>
    <div class="stack chooser">
      <hgroup>
        <h2>"Merge with…"</h2><p>"Choose what belongs with “{card.lead.wording.title}”."</p>
      </hgroup>
      // A Combobox's field can't be a search box, so what's typed there would count as unsaved.
      <input
        type="search"
        role="combobox"
        aria-label="Search for a topic to merge with"
        aria-expanded={@list.is_showing}
        aria-controls={@list.id}
        aria-activedescendant={@list.active_id}
        placeholder={searching.hint}
        autocomplete="off"
        autofocus
        value={edit @typed}
        on.input={@list.start_over()}
        on.keydown={_ = @list.press(event)}
      />
      <combobox.Listbox list={@list} popup_label="Topics" no_options={searching.no_matches}>
        view row(other) { <Choice card={other}/> }
      </combobox.Listbox>
      <div class="row"><button class="end" on.click={on.close()}>"Cancel"</button></div>
    </div>
  </dialog.Dialog>
}

view Choice(card: Card) {
  <span class="choice">
    <span>"#{card.lead.number} {card.lead.wording.title}"</span>
    for topic in card.merged { <small>"#{topic.number} {topic.wording.title}"</small> }
    if card.lead.is_held { <small>"Opens for votes shortly"</small> }
  </span>
}
