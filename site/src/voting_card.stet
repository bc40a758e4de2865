// A card on the voting board: a topic that's alone, or a group.
import calls
import icons { Icon }
import widgets/menus
import ../../src/groups
import ../../src/topics
import ./cards { Card }
import ./own_votes { OwnVotes }
import ./topic_forms { TopicMenu }
import ./topic_parts { MergedText, votes_text, WaitingText }
import ./vote_bar { VoteBar }
import ./vote_dots { CarriedDots }

pub view VotingCard(
  team_id: Text,
  meeting: Int,
  card: Card,
  own: OwnVotes?,
  is_facilitator: Bool,
  may_merge: Bool,
  on.edit: Int,
  on.merge,
) {
  live is_group = not card.merged.is_empty()
  live decision = calls.deciding_on(card.headings())

  fn split(topic: Int) {
    await Server.groups.split(team_id, meeting, topic, @decision.seen)
  }

  <li class="card topic">
    if @is_group {
      <GroupVotes meeting={meeting} card={card} own={own}/>
    }
    <div class="topic-top">
      <WaitingText topic={card.lead}/>
      <TopicMenu
        team_id={team_id}
        topic={card.lead}
        is_grouped={@is_group}
        on.edit={on.edit(card.lead.number)}
      >
        if may_merge {
          <menus.MenuItem on.click={on.merge()}>"Merge with…"</menus.MenuItem>
        }
        if is_facilitator and @is_group {
          <menus.MenuItem on.click={await split(card.lead.number)}>"Split out"</menus.MenuItem>
        }
      </TopicMenu>
    </div>
    <VoteBar team_id={team_id} meeting={meeting} topic={card.lead} own={own}/>
    if @is_group {
      <ul class="merged">
        for topic in card.merged {
          <li>
            <div class="topic-top">
              <MergedText topic={topic}/>
              <TopicMenu
                team_id={team_id}
                topic={topic}
                is_grouped={true}
                on.edit={on.edit(topic.number)}
              >
                if is_facilitator {
                  <menus.MenuItem on.click={await split(topic.number)}>"Split out"</menus.MenuItem>
                }
              </TopicMenu>
            </div>
            <VoteBar team_id={team_id} meeting={meeting} topic={topic} own={own}/>
          </li>
        }
      </ul>
    }
  </li>
}

view GroupVotes(meeting: Int, card: Card, own: OwnVotes?) {
  live mine = card.topics().sum(topic => own?.on(topic) else 0)

  <div class="group-votes">
    <div class="tally">
      <strong class="row"><Icon name={icons.merge}/>"Group of {card.merged.size + 1}"</strong>
      <CarriedDots topic={card.lead} merged={card.merged} until={meeting}/>
      if not card.lead.tallies.is_empty() { <span>"{votes_text(card.carried())} carried"</span> }
    </div>
    if @mine > 0 { <span class="yours">"{@mine} of yours"</span> }
  </div>
}
