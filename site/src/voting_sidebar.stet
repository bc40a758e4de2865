// Beside the voting board: the votes that the user has left, and the turnout.
import ../../src/votes { Turnout }
import ./own_votes { OwnVotes }
import ./screen_sharing { SharingSwitch }
import ./topic_parts { votes_text }
import ./vote_dots { Dots }

pub view VotingSidebar(allowance: Int, own: OwnVotes?, turnout: Turnout) {
  <aside class="stack">
    <Allowance allowance={allowance} own={own}/>
    <div class="card stack turnout">
      <h2>"{turnout.voters} of {turnout.members} voted so far"</h2>
      <progress aria-label="Turnout" max={turnout.members} value={turnout.voters}></progress>
      <p class="muted">
        "New votes are sealed until the voting closes. Then they're added to what each topic has carried, and the highest totals make the agenda. The older topic wins a tie."
      </p>
      <SharingSwitch/>
    </div>
  </aside>
}

view Allowance(allowance: Int, own: OwnVotes?) {
  <div class="card allowance">
    if own?.left is some(left) {
      <h2 aria-live="polite">"You have {left} of {votes_text(allowance)} left"</h2>
      <div class="purse" aria-hidden="true">
        <Dots count={left} tone={:mine}/>
        <Dots count={allowance - left} tone={:spent}/>
      </div>
    } else {
      <h2>"Your votes are hidden"</h2>
    }
  </div>
}
