// The board while the voting is open. It lays out the parts, and remembers the filter and which
// topic a dialog is open for.
import ../../src/meetings { CurrentMeeting }
import ../../src/topics { ShownTopic }
import ../../src/votes { Turnout }
import ./board_filter { Filter, FilterBar, NoMatches }
import ./cards
import ./merge_dialog { MergeDialog }
import ./own_votes { OwnVotes }
import ./topic_forms { EditTopicDialog }
import ./voting_card { VotingCard }
import ./voting_sidebar { VotingSidebar }

// `own` is none while the user's votes are hidden.
pub view VotingBoard(
  team_id: Text,
  meeting: CurrentMeeting,
  waiting: List<ShownTopic>,
  own: OwnVotes?,
  turnout: Turnout,
  is_facilitator: Bool,
) {
  var filter = Filter {}
  var editing: Int? = none
  var merging: Int? = none
  live board = cards.of(waiting)
  live sections = cards.in_sections(@filter.apply(@board))

  <div class="with-aside">
    <div class="stack">
      <FilterBar waiting={waiting} filter={edit @filter}/>
      if waiting.is_empty() {
        <p class="empty">
          "Nothing is waiting. What slowed you down lately, or went well? Post it, however small."
        </p>
      } else if @sections.is_empty() {
        <NoMatches filter={@filter}/>
      }
      for section in @sections {
        <h2>{section.heading} " " <span class="badge">"{section.cards.size}"</span></h2>
        <ul class="topics">
          for card in section.cards key card.lead.number {
            <VotingCard
              team_id={team_id}
              meeting={meeting.number}
              card={card}
              own={own}
              is_facilitator={is_facilitator}
              may_merge={is_facilitator and @board.size > 1 and not card.lead.is_held}
              on.edit={@editing = value}
              on.merge={@merging = card.lead.number}
            />
          }
        </ul>
      }
    </div>
    <VotingSidebar allowance={meeting.plan.allowance} own={own} turnout={turnout}/>
  </div>
  <EditTopicDialog team_id={team_id} topics={waiting} number={edit @editing}/>
  <MergeDialog team_id={team_id} meeting={meeting.number} board={@board} number={edit @merging}/>
}
