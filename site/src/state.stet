// The book that's open, which is saved in the browser. Every change to it goes through `change`.
import locale
import router
import storage
import time { Date }
import extra/undo
import widgets/toasts
import ./rules/backup
import ./rules/book { Book, Outbox, Refusal }
import ./rules/example
import ./rules/links
import ./rules/notices
import ./rules/outbox

const storage_key = "corrections-book"

// A book, what was last done to it, and how many of the departures it knows of.
data Version { book: Book, change: Text, departures: Size }

var history = undo.History<Version>.new(max_steps: 30)
var last_change = ""

// What has left the page since it opened. Undo can't call that back.
var departures = List<Outbox>()

// Undo would erase another tab's work, so the history ends when one saves.
live store = storage.slot(
  storage_key,
  example.book(),
  from_text: backup.read,
  area: :unsent,
  shows_notice: false,
  on.outside_change: @history.clear(),
)

pub live book = @store.value
pub live catalog = @book.catalog
pub live drafts = notices.drafts(@book)
pub live is_unreadable = @store.is_unreadable
pub live has_save_failed = @store.has_failed
pub live can_undo = @history.can_undo()
pub live can_redo = @history.can_redo()

task guard_unsaved_book {
  run while @has_save_failed

  await router.ask_before_leaving("Your last change isn't saved. Leave anyway?")
}

// `done` tells the designer what happened, now and if she undoes it.
pub fn change(done: Str, make_change: pure fn(edit Book) fails Refusal) {
  claim if succeeds { links.revise returned _ }

  save(done, book => links.revise(edit book, make_change))
}

pub fn start_over(done: Str, other: Book) { save(done, book => links.start_over(edit book, other)) }

fn save(done: Str, make_change: pure fn(edit Book) fails Refusal) {
  before = @store.change(saved => {
    was = copy saved
    make_change(edit saved)
    was
  })

  @history.record(Version { book: before, change: @last_change, departures: @departures.size })
  @last_change = done
  if not @store.has_failed { toasts.show(done, kind: :success, duration: 3s) }
}

// The same, for a button that has no form to show a refusal in.
pub fn attempt(done: Str, make_change: pure fn(edit Book) fails Refusal) -> ignorable Bool {
  change(done, make_change) catch refusal {
    toasts.show("That can't be done. {refusal.reason}", kind: :error, duration: 8s)
    return false
  }

  true
}

// Notes that letters or a slip have left the page, which isn't a step for Undo.
pub fn note_departure(left: Outbox) {
  // The example is standing in, and just copying from it mustn't overwrite her book.
  if @is_unreadable { return }

  @store.change(saved => links.revise(edit saved, book => outbox.add(edit book, left))) catch _ {
    panic("noting what has left breaks no link")
  }

  @departures.push(left)
}

pub fn undo_change() {
  undone = copy @last_change
  var version = Version { book: @book, change: undone, departures: @departures.size }
  if @history.undo(edit version) { go_to(version, "Undone: {undone}") }
}

pub fn redo_change() {
  var version = Version { book: @book, change: @last_change, departures: @departures.size }
  if @history.redo(edit version) {
    go_to(version, "Done again: {version.change}", is_redo: true)
  }
}

fn go_to(version: Version, message: Str, is_redo: Bool = false) {
  var restored = copy version.book
  for left in @departures[version.departures..] {
    // After an Undo, a letter to a former address may have been a stranger's, once it was
    // forgotten.
    replayed = if is_redo { outbox.forwarded(restored, left) } else { left }
    outbox.add(edit restored, replayed)
  }

  @store.set(restored)
  @last_change = version.change
  toasts.show(message)
}

pub fn saved_text() -> Text { Storage.get(:unsent, storage_key) else "" }

pub fn today() -> Date { locale.local_date(Clock.now()) else time.date(Clock.now()) }
