// Every notice that the page shows. Two of them rest on a trick, and notices.css has the other half
// of each.
import widgets/toasts
import ./saving

pub view Notices() {
  <toasts.ToastList class="notices" class.has-newer-wall={say_there_is_a_newer_wall.running}/>
}

// Only the latest refusal shows. Stet can withdraw a toast only if it has a button, and does so
// when its action is restarted. So this one has a button with no label, which notices.css hides.
pub action say_nudge_is_refused(reason: Text) {
  restart if running

  _ = await toasts.show_with_button(reason, "", duration: 5s)
}

// While this runs, the list has a class by which notices.css lays this notice out.
task say_there_is_a_newer_wall {
  run while saving.is_notice_due

  text = "Another tab has a newer wall, so this one isn't being saved."
  if await toasts.show_with_button(text, "Keep this wall", kind: :warning, duration: 0s) {
    saving.keep_this_wall()
  } else {
    saving.dismiss_notice()
  }
}

pub fn say_save_was_unreadable() {
  warn("This page couldn’t read your saved wall, so it has started fresh.")
}

var has_said_it_cannot_save = false

// It's said just once, however many saves fail.
pub fn say_it_cannot_save() {
  if @has_said_it_cannot_save { return }
  @has_said_it_cannot_save = true
  warn("This page can’t keep your wall, since the browser won’t save it.")
}

// A warning stays until it's dismissed.
fn warn(text: Str) { toasts.show(text, kind: :warning, duration: 0s) }
