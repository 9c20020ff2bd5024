// The save in the browser. It's read once, as the page opens, and always written whole, so what's
// saved is always one tab's run. Each press that's saved leaves a new stamp beside it, and a tab
// that finds a stamp it doesn't know is behind.
import uuid
import widgets/toasts
import ./rules/run { Run }
import ./rules/save { Speed, Visit }
import ./running

pub const save_key = "lunch-tin-clockwork"
const stamp_key = "lunch-tin-clockwork-stamp"

// The stamp that this tab opened on, last saved, or was told to replace.
var known_stamp = Storage.get(:local, stamp_key)

// If the browser won't save a press, the stamp waits for the save that works.
var has_unsaved_press = false

// A tab that's behind shows a notice, until that's dismissed.
type Standing = saving | behind | behind_and_dismissed

var standing = Standing.saving
var has_said_it_cannot_keep = false

pub data Found { visit: Visit? = none, is_unreadable: Bool = false }

pub fn find() -> Found {
  text = Storage.get(:local, save_key) else return Found {}
  visit = save.read(text) else return Found { is_unreadable: true }
  Found { visit }
}

pub fn say_it_was_unreadable() {
  warn("This page couldn’t read your saved wall, so it has started fresh.")
}

// `is_pressed` is false for the saves that come just from playing.
pub fn keep(run: Run, speed: Speed, is_playing: Bool, is_pressed: Bool) {
  found_stamp = Storage.get(:local, stamp_key)
  if @standing != :saving or (found_stamp is not none and found_stamp != @known_stamp) {
    // Once it's dismissed, the notice comes back only for a press.
    if is_pressed or @standing == :saving { @standing = :behind }
    return
  }

  if is_pressed { @has_unsaved_press = true }
  stamp = if @has_unsaved_press { some("{uuid.v4(Random.bytes(16))}") } else { @known_stamp }
  if store(save.write(run, speed, is_playing), stamp, found_stamp) {
    @known_stamp = stamp
    @has_unsaved_press = false
  } else if not @has_said_it_cannot_keep {
    @has_said_it_cannot_keep = true
    warn("This page can’t keep your wall, since the browser won’t save it.")
  }
}

// Stores both or neither. The stamp goes first, so that no press is ever saved without it.
fn store(text: Str, stamp: Text?, found_stamp: Text?) -> Bool {
  if stamp == found_stamp { return Storage.set(:local, save_key, text) }
  if not Storage.set(:local, stamp_key, stamp) { return false }
  if Storage.set(:local, save_key, text) { return true }
  _ = Storage.set(:local, stamp_key, found_stamp)
  false
}

// Lets this tab save over whatever another has saved so far.
pub fn take_over() {
  @known_stamp = Storage.get(:local, stamp_key)
  @standing = :saving
}

task say_it_is_behind {
  run while @standing == :behind

  text = "Another tab has a newer wall, so this one isn't being saved."
  if await toasts.show_with_button(text, "Keep this wall", kind: :warning, duration: 0s) {
    running.keep_this_wall()
  } else {
    @standing = :behind_and_dismissed
  }
}

// Even a full browser allows this.
pub fn clear() { _ = Storage.set(:local, save_key, none) }

// It stays until it's dismissed.
fn warn(text: Str) { toasts.show(text, kind: :warning, duration: 0s) }
