// Saves one mode's progress, when the browser may have no room for it, or a damaged text in its
// place.
import json
import storage
import ./progress { Progress, is_damaged }

// Once a save has failed, its slot keeps the unsaved work and stops following the browser. The text
// that the browser last held tells that work from whatever other tabs save later.
var last_held = Map<Text, Text?>()

pub fn save(key: Str, slot: storage.slot<Progress>, change: pure fn(edit Progress)) {
  had_failed = slot.has_failed
  if slot.value.has_damage { keep_unread_text(key) }
  if not had_failed { @last_held[key] = Storage.get(:local, key) }
  slot.change(change)
  if had_failed and slot.has_failed { save_alone(key, change) }
}

// There may be room for a change, though there's none for the work that's waiting.
fn save_alone(key: Str, change: pure fn(edit Progress)) {
  var alone = progress_in(@last_held[key])
  change(edit alone)
  text = json.encode(alone)
  if Storage.set_if_unchanged(:local, key, @last_held[key], text) { @last_held[key] = text }
}

// Tries to save any work that's waiting. Returns whether that took in another tab's save.
pub fn try_again(key: Str, slot: storage.slot<Progress>) -> Bool {
  if not slot.has_failed { return false }
  keep_unread_text(key)
  held = Storage.get(:local, key)
  if held == @last_held[key] {
    slot.set(slot.value)
    return false
  }

  var newer = progress_in(held)
  newer.add_unsaved(slot.value, progress_in(@last_held[key]))
  @last_held[key] = held
  slot.set(newer)
  true
}

fn progress_in(held: Text?) -> Progress { Progress.read(held else return Progress()) }

// A save writes back only what could be read. Each damaged text is kept under a key of its own, so
// that later damage doesn't replace it.
fn keep_unread_text(slot: Str) {
  text = Storage.get(:local, slot) else return
  if not is_damaged(text) { return }
  var key = "{slot}.unread", copies = 1
  while Storage.get(:local, key) is some(earlier) {
    if earlier == text { return }
    copies += 1
    key = "{slot}.unread.{copies}"
  }

  // If there's no room for the copy, the player's new work comes first.
  _ = Storage.set(:local, key, text)
}
