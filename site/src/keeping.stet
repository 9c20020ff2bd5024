// The save in the browser. It's read once, as the page opens, and always written whole. So a tab
// never hears from another, and what's saved is always one tab's run.
import widgets/toasts
import ./rules/run { Run }
import ./rules/save { Speed, Visit }

pub const save_key = "lunch-tin-clockwork"

var has_said_it_cannot_keep = false

pub data Found { visit: Visit? = none, is_unreadable: Bool = false }

pub fn find() -> Found {
  text = Storage.get(:local, save_key) else return Found {}
  visit = save.read(text) else return Found { is_unreadable: true }
  Found { visit }
}

pub fn say_it_was_unreadable() {
  warn("This page couldn’t read your saved wall, so it has started fresh.")
}

pub fn keep(run: Run, speed: Speed, is_playing: Bool) {
  is_kept = Storage.set(:local, save_key, save.write(run, speed, is_playing))
  if is_kept or @has_said_it_cannot_keep { return }
  @has_said_it_cannot_keep = true
  warn("This page can’t keep your wall, since the browser won’t save it.")
}

// Even a full browser allows this.
pub fn clear() { _ = Storage.set(:local, save_key, none) }

// It stays until it's dismissed.
fn warn(text: Str) { toasts.show(text, kind: :warning, duration: 0s) }
