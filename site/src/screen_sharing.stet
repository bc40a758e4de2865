// The switch that hides someone's votes, and which unsigned topics are theirs, while they share
// their screen. A tab starts with their latest choice, and then keeps its own, so that they can
// vote in one while another is being shared.
import notices
import page { StorageArea }
import ../../src/topics { ShownTopic }

const storage_key = "hides my votes"

// This belongs to the page and not to a screen, so it's settled at whatever address the tab opens.
pub var is_on = (Storage.get(:session, storage_key) else Storage.get(:local, storage_key)) == "true"

task keep_for_this_tab { save(:session) }

fn set(turns_on: Bool) {
  @is_on = turns_on
  save(:session)
  save(:local)

  // A notice can quote what was typed in a topic, or be about an attempt to withdraw one.
  if turns_on {
    for notice in notices.all.filter(it => it.choices.any(offer => offer.choice is :dismiss)) {
      notice.choose(:dismiss)
    }
  }
}

// If the browser won't store it, the choice lasts only until the page is reloaded.
fn save(area: StorageArea) { _ = Storage.set(area, storage_key, "{@is_on}") }

pub view SharingSwitch() {
  <label>
    <input type="checkbox" role="switch" checked={@is_on} on.change={set(checked)}/>
    "Hide my votes and which unsigned topics are mine, for screen sharing"
  </label>
}

// Makes an unsigned topic look as it would if someone else had posted it.
pub fn disguised(topic: ShownTopic, is_facilitator: Bool) -> ShownTopic {
  if topic.author is not none { return topic }
  ShownTopic { ..topic, is_mine: false, may_edit: is_facilitator }
}
