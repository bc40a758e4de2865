// When a form goes with its text unsaved, Stet quotes that in a notice, even if it was typed in
// another tab. On a shared screen, that could tell whose an unsigned topic is. A notice doesn't say
// which form its text came from, so this remembers what was typed in the harmless fields, and
// screen_sharing.stet drops any other quote.
import fnv
import notices { Notice }

// Each harmless field has a key, which holds a hash of each line that was last typed there.
const prefix = "may quote "

pub fn allow(field: Str, typed: Str) {
  _ = Storage.set(:local, "{prefix}{field}", line_hashes(typed).join(" "))
}

// For a field that may be an unsigned topic's, whose words could have been copied from another.
pub fn forbid(typed: Str) {
  hashes = line_hashes(typed)
  for key in stored_keys() {
    if stored_hashes(key).any(it => hashes.has(it)) { _ = Storage.set(:local, key, none) }
  }
}

pub fn is_harmless(notice: Notice) -> Bool {
  // This kind quotes what someone else has saved.
  if notice.kind is :changed_elsewhere { return true }

  // A quote has each of its fields on a new line.
  allowed = stored_keys().flat_map(key => stored_hashes(key))
  line_hashes(notice.quote).all(it => allowed.has(it))
}

fn line_hashes(text: Str) -> List<Text> {
  text.lines().filter(line => not line.is_blank()).map(line => "{fnv.hash_64(line.trim())}")
}

fn stored_keys() -> List<Text> { Storage.keys(:local).filter(key => key.starts_with(prefix)) }

fn stored_hashes(key: Str) -> List<Text> {
  (Storage.get(:local, key) else "").split(' ').list().map(it => Text(it))
}
