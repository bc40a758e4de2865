// When a form goes with its text unsaved, Stet quotes that in a notice, even if it was typed in
// another tab. On a shared screen, that could tell whose an unsigned topic is. A notice doesn't say
// which form its text came from, so there it's dropped unless all of it is known to be harmless.
import fnv
import notices { Notice, Notices }
import ./screen_sharing

// Each harmless field has a key, which holds a hash of each line that was last typed there.
const prefix = "may quote "

pub fn allow(field: Str, typed: Str) {
  _ = Storage.set(:local, "{prefix}{field}", line_hashes(typed).join(" "))
}

// For a field that may be an unsigned topic's, whose words could have been copied from another.
pub fn forbid(typed: Str) {
  hashes = line_hashes(typed)
  for key in stored_keys() {
    if stored_hashes(key).any(it => hashes.has(it)) { _ = Storage.set(:local, key, none) }
  }
}

fn is_harmless(notice: Notice) -> Bool {
  // This kind quotes what someone else has saved.
  if notice.kind is :changed_elsewhere { return true }

  // A quote has each of its fields on a new line.
  allowed = stored_keys().flat_map(key => stored_hashes(key))
  line_hashes(notice.quote).all(it => allowed.has(it))
}

fn line_hashes(text: Str) -> List<Text> {
  text.lines().filter(line => not line.is_blank()).map(line => "{fnv.hash_64(line.trim())}")
}

fn stored_keys() -> List<Text> { Storage.keys(:local).filter(key => key.starts_with(prefix)) }

fn stored_hashes(key: Str) -> List<Text> {
  (Storage.get(:local, key) else "").split(' ').list().map(it => Text(it))
}

// Each notice is judged once, so that a quote stays while its text is being typed in again.
var kept = List<Notice>()

// This runs before the browser can paint a new notice.
task drop_quotes {
  run while screen_sharing.is_on
  restart on notices.all

  @kept = notices.all.filter(notice => @kept.has(notice) or is_harmless(notice))
  for notice in notices.all.filter(it => not @kept.has(it)) { notice.choose(:dismiss) }
}

// Keeps a quote that's about to be dropped out of the document, since a notice that this draws text
// for isn't drawn anywhere else. Stet passes over it while a dialog is open.
pub view QuoteFilter() {
  <Notices status class="sr-only">
    view show(notice) {
      if screen_sharing.is_on { <Placeholder key={notice.quote} notice={notice}/> }
    }
  </Notices>
}

view Placeholder(notice: Notice) {
  var is_needed = not is_harmless(notice)

  if @is_needed { "…" }
}
