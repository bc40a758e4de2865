// The voting board's search box and "Posted by" menu. A card has to pass both.
import ../../src/topics { ShownTopic }
import ./cards { Card }
import ./posted_by { PostedByMenu }
import ./searching

pub data Filter { typed: Text = "", poster: posted_by.Choice = :anyone }

pub fn Filter.apply(self, board: [Card]) -> List<Card> {
  search = searching.read(@typed)
  board.filter(card => @poster.keeps(card) and search.keeps(card))
}

pub view FilterBar(waiting: List<ShownTopic>, edit filter: Filter) {
  // Whoever is chosen stays in sight, even if the board empties.
  if not waiting.is_empty() or @filter.poster is not :anyone {
    <div class="filters">
      <input
        type="search"
        aria-label="Search the board"
        placeholder={searching.hint}
        value={edit @filter.typed}
      />
      <PostedByMenu waiting={waiting} chosen={edit @filter.poster}/>
    </div>
  }
}

pub view NoMatches(filter: Filter) {
  <p class="empty" role="status">
    if filter.poster is :anyone { {searching.no_matches} } else { "Nothing matches your filter." }
  </p>
}
