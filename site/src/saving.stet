// Saves one mode's progress, when the browser may have no room for it, or a damaged text in its
// place.
import json
import storage
import ./progress { Progress, is_damaged }

// Once a save has failed, its slot keeps the unsaved work and stops following the browser. The text
// that the browser last held tells that work from whatever other tabs save later.
var last_held = Map<Text, Text?>()

// The unsaved work, on top of what other tabs have saved since. A slot can't take a value without
// saving it, so this stands in for the slot's until the next try.
var joined = Map<Text, Progress>()

pub fn shown(key: Str, slot: storage.slot<Progress>) -> Progress {
  @joined.get(key) else slot.value
}

pub fn save(key: Str, slot: storage.slot<Progress>, change: pure fn(edit Progress)) {
  had_failed = slot.has_failed
  if slot.value.has_damage { keep_unread_text(key) }
  if not had_failed { @last_held[key] = Storage.get(:local, key) }
  slot.change(change)
  if had_failed and slot.has_failed { save_alone(key, change) }
}

// There may be room for a change, though there's none for the work that's waiting.
fn save_alone(key: Str, change: pure fn(edit Progress)) {
  var alone = progress_in(@last_held[key])
  change(edit alone)
  text = json.encode(alone)
  if Storage.set_if_unchanged(:local, key, @last_held[key], text) { @last_held[key] = text }
}

// If work is waiting, joins it to what other tabs have saved. Returns whether they'd saved
// anything.
pub fn take_in(key: Str, slot: storage.slot<Progress>) -> Bool {
  if not slot.has_failed { return false }
  held = Storage.get(:local, key)
  if held == @last_held[key] { return false }
  theirs = progress_in(held)
  var both = copy theirs
  both.add_unsaved(shown(key, slot), progress_in(@last_held[key]))
  both.mark_finished(theirs)
  @last_held[key] = held
  @joined[key] = both
  true
}

// Changes what `take_in` has just joined, without saving it.
pub fn amend(key: Str, change: pure fn(edit Progress)) { change(edit @joined[key]) }

// Tries to save any work that's waiting. This replaces what the browser holds, so take that in
// first.
pub fn try_again(key: Str, slot: storage.slot<Progress>) {
  if not slot.has_failed { return }
  keep_unread_text(key)
  slot.set(@joined.swap_remove(key) else slot.value)
}

fn progress_in(held: Text?) -> Progress { Progress.read(held else return Progress()) }

// A save writes back only what could be read. Each damaged text is kept under a key of its own, so
// that later damage doesn't replace it.
fn keep_unread_text(slot: Str) {
  text = Storage.get(:local, slot) else return
  if not is_damaged(text) { return }
  var key = "{slot}.unread", copies = 1
  while Storage.get(:local, key) is some(earlier) {
    if earlier == text { return }
    copies += 1
    key = "{slot}.unread.{copies}"
  }

  // If there's no room for the copy, the player's new work comes first.
  _ = Storage.set(:local, key, text)
}
