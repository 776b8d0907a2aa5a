// Keeps each mode's progress in the browser. Other tabs share that storage, and it may be full or
// damaged. The game is told whenever another tab's save shows here.
import json
import storage
import ./game { notice_other_tab }
import ./level { PuzzleId }
import ./progress { Progress, is_damaged }
import ./setup { Setup }

// Each mode has a text of its own. So Roll your own is safe from damage to the text for the child's
// notebook, and from a tab that was opened before it existed.
const child_key = "progress"
const own_key = "own-progress"

pub table Mode | key: Str {
  child        | child_key
  own          | own_key
}

live child_slot = storage.slot(
  child_key,
  Progress(),
  from_text: read_progress,
  on.outside_change: hear_save(:child),
)

live own_slot =
  storage.slot(own_key, Progress(), from_text: read_progress, on.outside_change: hear_save(:own))

// A slot can't be put in a Map or returned, so these four choose it by its mode.
fn slot_value(mode: Mode) -> Progress {
  if mode == :own { @own_slot.value } else { @child_slot.value }
}

fn has_work_waiting(mode: Mode) -> Bool {
  if mode == :own { @own_slot.has_failed } else { @child_slot.has_failed }
}

fn change_slot(mode: Mode, change: pure fn(edit Progress)) {
  if mode == :own { @own_slot.change(change) } else { @child_slot.change(change) }
}

fn set_slot(mode: Mode, value: Progress) {
  if mode == :own { @own_slot.set(value) } else { @child_slot.set(value) }
}

// Once a save has failed, its slot keeps the waiting work and stops following the browser. The text
// that the browser last held tells that work from whatever other tabs save later.
var last_held = Map<Mode, Text?>()

// The waiting work, on top of what other tabs have saved since. A slot can't take a value without
// saving it, so this stands in for the slot's until the next try.
var joined = Map<Mode, Progress>()

// This hears other tabs for a slot that has work waiting.
live other_tabs = storage.watch("", on.outside_change: take_in_saves())

// The marbles that this tab has rolled since it was loaded. A tab that saves at the same moment can
// write over one, and this is then the only record of it.
var rolled_here = List<(PuzzleId, Setup)>()

// What's saved, together with any work that's waiting.
pub fn progress_of(mode: Mode) -> Progress { @joined.get(mode) else slot_value(mode) }

pub live has_damage = Mode.all.any(mode => progress_of(mode).has_damage)

// Changes the progress of the mode that's being played, and notes which that is.
pub fn save(mode: Mode, change: pure fn(edit Progress)) {
  catch_up()
  is_own = mode == :own
  store(mode, it => {
    change(edit it)
    if is_own { it.set_latest(true) }
  })

  if not is_own and progress_of(:own).is_latest { store(:own, it => it.set_latest(false)) }
}

pub fn save_marble(id: PuzzleId, marble: Setup, is_solved: Bool) {
  save(:own, it => it.keep_marble(id, marble, is_solved))
  @rolled_here.push((id, marble))
}

// This saves what could be read in place of the damaged text, so the line has no cause to return.
pub fn dismiss_damage() {
  catch_up()
  for mode in Mode.all {
    if progress_of(mode).has_damage { store(mode, it => it.dismiss_damage()) }
  }
}

// This comes before each of the player's changes. A tab that has been asleep may not have heard of
// another's save, and there may now be room for work that's waiting.
pub fn catch_up() {
  @child_slot.read_again()
  @own_slot.read_again()
  for mode in Mode.all {
    take_in(mode)
    store_waiting_work(mode)
  }
}

fn store(mode: Mode, change: pure fn(edit Progress)) {
  was_waiting = has_work_waiting(mode)
  if slot_value(mode).has_damage { keep_unread_text(mode.key) }
  if not was_waiting { @last_held[mode] = Storage.get(:local, mode.key) }
  change_slot(mode, change)
  if was_waiting and has_work_waiting(mode) { store_alone(mode, change) }
}

// There may be room for a change, though there's none for the work that's waiting.
fn store_alone(mode: Mode, change: pure fn(edit Progress)) {
  var alone = progress_in(@last_held[mode])
  change(edit alone)
  text = json.encode(alone)
  if Storage.set_if_unchanged(:local, mode.key, @last_held[mode], text) { @last_held[mode] = text }
}

// This replaces what the browser holds, so take that in first.
fn store_waiting_work(mode: Mode) {
  if not has_work_waiting(mode) { return }
  keep_unread_text(mode.key)
  set_slot(mode, @joined.swap_remove(mode) else slot_value(mode))
}

// The browser has no lock on its storage, so a tab that saved on hearing from another could write
// over what the player is doing there.
fn take_in_saves() {
  claim never uses Storage.set except [put_back_marbles]

  for mode in Mode.all { take_in(mode) }
}

// If work is waiting, joins it to what other tabs have saved, without saving the two.
fn take_in(mode: Mode) {
  if not has_work_waiting(mode) { return }
  held = Storage.get(:local, mode.key)
  if held == @last_held[mode] { return }
  theirs = progress_in(held)
  var both = copy theirs
  both.add_unsaved(progress_of(mode), progress_in(@last_held[mode]))
  both.mark_finished(theirs)
  @last_held[mode] = held
  @joined[mode] = both
  hear_save(mode)
}

// Another tab's save has just come into this mode's progress.
fn hear_save(mode: Mode) {
  claim never uses Storage.set except [put_back_marbles]

  if mode == :own { put_back_marbles() }
  notice_other_tab()
}

// This is the one save that a tab makes by itself. If it has work waiting, the marbles wait too,
// since saving them now would save it all.
fn put_back_marbles() {
  lost = marbles_written_over()
  if lost.is_empty() { return }
  if edit @joined.get(:own) is some(waiting) {
    put_back(edit waiting, lost)
  } else {
    store(:own, it => put_back(edit it, lost))
  }
}

// A marble that went with a text that was cleared or damaged is forgotten instead.
fn marbles_written_over() -> List<(PuzzleId, Setup)> {
  own = progress_of(:own)
  lost = @rolled_here.filter(((id, marble)) => not own.attempt(id).rolled().has(marble))
  if lost.is_empty() { return [] }
  if Storage.get(:local, own_key) is some(text) and not is_damaged(text) { return lost }
  @rolled_here.retain(it => not lost.has(it))
  []
}

fn put_back(edit progress: Progress, lost: [(PuzzleId, Setup)]) {
  theirs = copy progress
  for (id, marble) in lost { progress.keep_marble(id, marble, false) }
  progress.mark_finished(theirs)
}

fn read_progress(text: Str) -> Progress? { Progress.read(text) }

fn progress_in(held: Text?) -> Progress { Progress.read(held else return Progress()) }

// A save writes back only what could be read. Each damaged text is kept under a key of its own, so
// that later damage doesn't replace it.
fn keep_unread_text(key: Str) {
  text = Storage.get(:local, key) else return
  if not is_damaged(text) { return }
  var copy_key = "{key}.unread", copies = 1
  while Storage.get(:local, copy_key) is some(earlier) {
    if earlier == text { return }
    copies += 1
    copy_key = "{key}.unread.{copies}"
  }

  // If there's no room for the copy, the player's new work comes first.
  _ = Storage.set(:local, copy_key, text)
}
