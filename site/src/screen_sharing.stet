// The switch for screen sharing. While it's on, this file hides three things from the tab:
// - Your votes. The board has them only from `shown_votes`.
// - Which unsigned topics are yours. The board has its topics only from `shown_topics`.
// - Notices that could tell that. They're dismissed here, and quoting.stet knows which are
//   harmless.
// It can't hide what's being typed in an open form, so the one for a new topic has a warning.
import notices { Notice, Notices }
import page { StorageArea }
import ../../src/topics { ShownTopic }
import ./own_votes { OwnVotes }
import ./quoting

// ## The switch

const storage_key = "hides my votes"

// A tab starts with the latest choice, and then keeps its own, so that someone can vote in one
// while another is being shared. This belongs to the page and not to a screen, so it's settled at
// whatever address the tab opens. It's private, so that whatever depends on it is in this file.
var is_on = (Storage.get(:session, storage_key) else Storage.get(:local, storage_key)) == "true"

task keep_for_this_tab { save(:session) }

fn set(turns_on: Bool) {
  @is_on = turns_on
  save(:session)
  save(:local)
  if turns_on { dismiss_earlier_notices() }
}

// If the browser won't store it, the choice lasts only until the page is reloaded.
fn save(area: StorageArea) { _ = Storage.set(area, storage_key, "{@is_on}") }

pub view SharingSwitch() {
  <label>
    <input type="checkbox" role="switch" checked={@is_on} on.change={set(checked)}/>
    "Hide my votes and which unsigned topics are mine, for screen sharing"
  </label>
}

// ## Your votes

pub fn shown_votes(own: OwnVotes) -> OwnVotes? {
  if @is_on { none } else { own }
}

// ## Which unsigned topics are yours

pub fn is_unsigned(topic: ShownTopic) -> Bool { topic.author is none }

// With the switch on, each unsigned topic looks as it would if someone else had posted it.
pub fn shown_topics(topics: List<ShownTopic>, is_facilitator: Bool) -> List<ShownTopic> {
  if not @is_on { return topics }
  topics.map(topic => {
    if not is_unsigned(topic) { return copy topic }
    ShownTopic { ..topic, is_mine: false, may_edit: is_facilitator }
  })
}

pub view TypingWarning() {
  if @is_on {
    <p class="muted">"Anyone who is watching your screen will see what you type."</p>
  }
}

// ## Notices

// Even one with no quote can be about an attempt to withdraw an unsigned topic.
fn dismiss_earlier_notices() {
  dismiss_where(notice => notice.choices.any(offer => offer.choice is :dismiss))
}

// Each later notice is judged once, so that a quote stays while its text is being typed in again.
var kept = List<Notice>()

// This runs before the browser can paint a new notice.
task dismiss_telling_quotes {
  run while @is_on
  restart on notices.all

  @kept = notices.all.filter(notice => @kept.has(notice) or quoting.is_harmless(notice))
  dismiss_where(notice => not @kept.has(notice))
}

fn dismiss_where(is_unwanted: fn(Notice) -> Bool) {
  for notice in notices.all.filter(is_unwanted) { notice.choose(:dismiss) }
}

// Keeps a quote out of the document until the task above has dismissed it. Stet passes over this
// view while a dialog is open, so it can't take that task's place.
pub view QuoteFilter() {
  <Notices status class="sr-only">
    view show(notice) {
      if @is_on { <StandIn key={notice.quote} notice={notice}/> }
    }
  </Notices>
}

// Stet draws a notice itself, quote and all, unless a view has drawn some text for it. So "…"
// stands in for one that has to be hidden, and a harmless one gets nothing.
view StandIn(notice: Notice) {
  // This is decided once for each quote, as in `kept`. It also reads Storage, which markup can't.
  var is_needed = not quoting.is_harmless(notice)

  if @is_needed { "…" }
}
