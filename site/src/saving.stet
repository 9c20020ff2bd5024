// The save in the browser. It's read once, as the page opens, and always written whole, so what's
// saved is always one tab's run. Each press that's saved leaves a new stamp beside it, and a tab
// that finds a stamp it doesn't know is behind.
import uuid
import ./notices
import ./rules/save { Visit }
import ./running

pub const save_key = "lunch-tin-clockwork"
const stamp_key = "lunch-tin-clockwork-stamp"

// `known` is the stamp that this tab opened on, last saved, or was told to replace.
type Standing =
  | up_to_date(known: Text?)
  | press_unsaved(known: Text?)  // The next save that works has to leave a new stamp.
  | behind                       // It doesn't save, and a notice says so.
  | behind_and_dismissed

var standing = Standing.up_to_date(stored_stamp())

pub live is_notice_due = @standing == :behind

// The tab stays behind.
pub fn dismiss_notice() { @standing = :behind_and_dismissed }

fn stored_stamp() -> Text? { Storage.get(:local, stamp_key) }

pub data Found { visit: Visit? = none, is_unreadable: Bool = false }

pub fn find() -> Found {
  text = Storage.get(:local, save_key) else return Found {}
  visit = save.read(text) else return Found { is_unreadable: true }
  Found { visit }
}

// Saves the run after a press, which puts the other tabs behind. If this one is behind, its notice
// comes back instead.
pub fn save_press() {
  @standing = match @standing {
    :up_to_date(known) | :press_unsaved(known) => :press_unsaved(known)
    :behind | :behind_and_dismissed => :behind
  }

  save_run()
}

// Saves the run as it stands, unless this tab is behind.
pub fn save_run() {
  found = stored_stamp()
  if has_fallen_behind(found) { @standing = :behind }
  stamp = match @standing {
    :up_to_date(known) => known
    :press_unsaved(_) => some("{uuid.v4(Random.bytes(16))}")
    :behind | :behind_and_dismissed => return
  }

  if store(save.write(running.run, running.speed, running.is_playing), stamp, found) {
    @standing = :up_to_date(stamp)
  } else {
    notices.say_it_cannot_save()
  }
}

// A storage that has been emptied has no stamp, and no newer run to protect.
fn has_fallen_behind(found: Text?) -> Bool {
  match @standing {
    :up_to_date(known) | :press_unsaved(known) => found is not none and found != known
    :behind | :behind_and_dismissed => false
  }
}

// Stores both or neither. The stamp goes first, so that no press is ever saved without it.
fn store(text: Str, stamp: Text?, found_stamp: Text?) -> Bool {
  if stamp == found_stamp { return Storage.set(:local, save_key, text) }
  if not Storage.set(:local, stamp_key, stamp) { return false }
  if Storage.set(:local, save_key, text) { return true }
  _ = Storage.set(:local, stamp_key, found_stamp)
  false
}

// Saves this tab's run over whatever another has saved so far.
pub fn keep_this_wall() {
  @standing = :up_to_date(stored_stamp())
  save_press()
}

// Even a full browser allows this.
pub fn clear() { _ = Storage.set(:local, save_key, none) }
