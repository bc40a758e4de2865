// A meeting's figures, for its board and its record.
import ../../src/results { Results }
import ./topic_parts { votes_text }

pub fn discussed_topics(outcome: Results) -> List<Int> {
  outcome.agenda.filter(it => it.lead.discussed_in == outcome.number).map(it => it.lead.number)
}

// What goes on to the next meeting, as in "2 topics with 5 votes".
pub fn carried_text(outcome: Results) -> Text {
  rest = (outcome.agenda + outcome.left_over).filter(it => it.lead.discussed_in != outcome.number)
  "{rest.size.with_noun("topic", "topics")} with {votes_text(rest.sum(it => it.total))}"
}

pub view Figures(outcome: Results) {
  <h2>"At a glance"</h2>
  <dl class="card figures">
    <dt>"Discussed"</dt>
    <dd>"{discussed_topics(outcome).size} of {outcome.agenda.size}"</dd>
    <dt>"People who voted"</dt>
    <dd>"{outcome.voters}"</dd>
    <dt>"New votes"</dt>
    <dd>"{(outcome.agenda + outcome.left_over).sum(it => it.added)}"</dd>
    <dt>
      if outcome.stage is :finished { "Carried over" } else { "Still waiting" }
    </dt>
    <dd>{carried_text(outcome)}</dd>
  </dl>
}
