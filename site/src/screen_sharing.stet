// Whether someone has hidden their own votes, to share their screen. A tab starts with their latest
// choice, and then keeps its own, so that they can vote in one while another is being shared.
import page { StorageArea }

const storage_key = "hides my votes"

pub helper choice() {
  pub var hides_votes =
    (Storage.get(:session, storage_key) else Storage.get(:local, storage_key)) == "true"

  task keep_for_this_tab { save(:session) }

  pub fn set(hides_votes: Bool) {
    @hides_votes = hides_votes
    save(:session)
    save(:local)
  }

  // If the browser won't store it, the choice lasts only while the board is on the screen.
  fn save(area: StorageArea) { _ = Storage.set(area, storage_key, "{@hides_votes}") }
}
