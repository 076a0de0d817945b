// Takes a step in the real book, as the page would.
import ../book { Book }
import ../catalog { EditionId, Part, Pattern, PatternId, PatternSize }
import ../correcting
import ../correction { CorrectionId, Finding, Withdrawal, Wording }
import ../correction_draft { CorrectionDraft }
import ../edition_draft { EditionDraft }
import ../fixtures { address, day }
import ../notices
import ../outbox
import ../pattern_questions { Answer }
import ../publishing
import ../reissuing { Reissue }
import ../sales { Sale }
import ../slips
import ../withdrawing
import ./steps { Contents, Garment, Person, Pick, Section, Step }

pub fn pattern_of(garment: Garment) -> PatternId { PatternId(Int(garment) + 1) }

pub fn picked(book: Book, pick: Pick) -> EditionId {
  ids = book.catalog.editions.keys()
  ids[pick % ids.size]
}

fn picked_printing(book: Book, part: Part, pick: Pick) -> EditionId {
  ids = book.catalog.printings(part)
  ids[pick % ids.size]
}

fn picked_correction(book: Book, pick: Pick) -> CorrectionId {
  CorrectionId(pick % book.corrections.size + 1)
}

fn add_pattern(edit draft: EditionDraft, book: Book, garment: Garment, source: Pick) {
  part = Part.words(pattern_of(garment))
  draft.toggle_pattern(book.catalog, pattern_of(garment))
  draft.choose_source(book.catalog, part, picked_printing(book, part, source))
}

// Editions and corrections go in through the drafts that their forms use, which aren't proved.
pub fn take_step(edit book: Book, step: Step) {
  match step {
    :publish(contents, is_german, has_large, fix) =>
      publish(edit book, contents, is_german, has_large, fix)
    :find(section, origin, large_of, replaces) =>
      find(edit book, section, origin, large_of, replaces)
    :mark(mistake, pick, finding) => mark_edition(edit book, mistake, pick, finding)
    :move_origin(mistake, pick) => move_origin(edit book, mistake, pick)
    :withdraw(pick, changes_back) => withdraw(edit book, pick, changes_back)
    :save_unchanged(garment, pick) => save_unchanged(edit book, garment, pick)
    :sell(person, pick, from_shelf) => sell(edit book, person, pick, from_shelf)
    :strike_out(person, pick) => strike_out(edit book, person, pick)
    :join(was, now) => join(edit book, was, now)
    :remove_buyer(person) => if book.buyers.get(address(person.name)) is some(buyer) {
      sales.remove_buyer(edit book, address(person.name), notices.owed(book, buyer))
    }
    :restock(pick) => restock(edit book, pick)
    :tuck_slips(pick) => tuck_slips(edit book, pick)
    :send(person) => send(edit book, person)
    :reword(pick) => reword(edit book, pick)
    :copy_letter(person) => copy_letter(edit book, person)
    :print_slips(pick) => outbox.add(edit book, outbox.of_slip(book, picked(book, pick)))
    :mark_all => outbox.mark_letters_that_left(edit book, book.outbox.letters.keys(), day)
    :share_tree => share_tree(edit book)
    :answer(pick, has_large) => answer(edit book, pick, has_large)
    :reissue(pick, leaves_english, leaves_german) =>
      reissue(edit book, pick, leaves_english, leaves_german)
  }
}

fn publish(edit book: Book, contents: Contents, is_german: Bool, has_large: Bool, fix: Pick?) {
  var draft = EditionDraft {
    title: "Knits",
    label: "{book.catalog.next_edition_id()}",
    language: if is_german { "german" } else { "English" },
    published: day,
  }

  match contents {
    :single(garment, source) => add_pattern(edit draft, book, garment, source)
    :collection(hat_source, yoke_source) => {
      add_pattern(edit draft, book, :hat, hat_source)
      add_pattern(edit draft, book, :yoke, yoke_source)
    }
  }

  draft.sizes.retain(size => has_large or size.name != "L")
  if fix is some(pick) { draft.fixes.push(picked_correction(book, pick)) }
  draft.save(edit book)
}

fn find(edit book: Book, section: Section, origin: Pick, large_of: Garment?, replaces: Pick?) {
  part: Part = match section {
    :words(garment) => :words(pattern_of(garment))
    :star => :chart("Star")
    :tree => :chart("Tree")
  }

  right = "No. {correcting.next_id(book)}: 98"
  var draft = CorrectionDraft { wording: Wording { place: "Row 1", wrong: "96", right } }
  draft.choose_part(book.catalog, part)
  draft.origin = picked_printing(book, part, origin)
  if large_of is some(garment) {
    draft.sizes.push(PatternSize { pattern: pattern_of(garment), name: "L" })
  }

  withdrawn = correcting.replaceable(book, part)
  if replaces is some(pick) {
    draft.replaces = withdrawn.get(pick % max(withdrawn.size, 1))
  }

  correcting.record(edit book, draft.finish(book.catalog, day))
}

fn mark_edition(edit book: Book, mistake: Pick, pick: Pick, finding: Finding?) {
  id = picked_correction(book, mistake)
  edition = picked_printing(book, book.corrections[id].part, pick)
  correcting.set_finding(edit book, id, edition, finding)
}

fn move_origin(edit book: Book, mistake: Pick, pick: Pick) {
  id = picked_correction(book, mistake)
  var draft = CorrectionDraft.of(book.corrections[id])
  draft.origin = picked_printing(book, book.corrections[id].part, pick)
  correcting.amend(edit book, id, draft.finish(book.catalog, day))
}

fn withdraw(edit book: Book, pick: Pick, changes_back: Bool) {
  id = picked_correction(book, pick)
  withdrawal = Withdrawal { date: day, reason: "" }
  if changes_back {
    withdrawing.withdraw_and_reverse(edit book, id, withdrawal) catch _ { return }
  } else {
    withdrawing.withdraw(edit book, id, withdrawal) catch _ { return }
  }
}

fn save_unchanged(edit book: Book, garment: Garment, pick: Pick) {
  pattern = copy book.catalog.pattern(pattern_of(garment))
  publishing.save_pattern(edit book, pattern_of(garment), pattern)
  id = picked(book, pick)
  EditionDraft.of(id, book.catalog.edition(id)).save(edit book)
}

fn sell(edit book: Book, person: Person, pick: Pick, from_shelf: Bool) {
  sold = picked(book, pick)

  // After a PDF, the first choice is a copy with a slip, and then one without.
  delivery = sales.deliveries(book.shelf(sold))[if from_shelf { 1 } else { 0 }]
  sales.record(edit book, Sale {
    name: person.name,
    email: address(person.name),
    edition: sold,
    delivery,
    date: day,
  })
}

fn strike_out(edit book: Book, person: Person, pick: Pick) {
  purchases = copy (book.buyers.get(address(person.name))?.purchases else return)
  owned = book.catalog.editions.keys().filter(id => purchases.any(it => it.edition == id))
  if owned.is_empty() { return }
  struck = purchases.filter(it => it.edition == owned[pick % owned.size])[0]
  sales.strike_out(edit book, address(person.name), struck)
}

fn join(edit book: Book, was: Person, now: Person) {
  if book.buyers.has(address(was.name)) {
    sales.change_details(edit book, address(was.name), now.name, address(now.name)) catch refusal {
      expect refusal.reason.contains("former address")
    }
  }
}

fn restock(edit book: Book, pick: Pick) {
  id = picked(book, pick)
  slips.recount(edit book, id, book.shelf(id).copies() + 1)
}

fn tuck_slips(edit book: Book, pick: Pick) {
  id = picked(book, pick)
  outbox.mark_slips(edit book, id, slips.slip_for(book, id))
}

fn send(edit book: Book, person: Person) {
  notice = notices.drafts(book).first_where(it => it.to == address(person.name)) else return
  outbox.mark_letters(edit book, [notice], day)
}

fn reword(edit book: Book, pick: Pick) {
  id = picked_correction(book, pick)
  var draft = CorrectionDraft.of(book.corrections[id])
  draft.wording.right += "0"
  correcting.amend(edit book, id, draft.finish(book.catalog, day)) catch _ { return }
}

fn copy_letter(edit book: Book, person: Person) {
  theirs = notices.drafts(book).filter(it => it.to == address(person.name))
  outbox.add(edit book, outbox.of_letters(book, theirs))
}

fn share_tree(edit book: Book) {
  yoke = Pattern { ..book.catalog.pattern(pattern_of(:yoke)), charts: ["Star", "Tree"] }
  publishing.save_pattern(edit book, pattern_of(:yoke), yoke)
}

fn answer(edit book: Book, pick: Pick, has_large: Bool) {
  given: Answer = if has_large { :affected_in(["L"]) } else { :unaffected }
  pattern_questions.answer(
    edit book,
    picked_correction(book, pick),
    pattern_of(:yoke),
    given,
  ) catch _ {
    return
  }
}

fn reissue(edit book: Book, pick: Pick, leaves_english: Bool, leaves_german: Bool) {
  id = picked_correction(book, pick)
  ticked = reissuing.candidates(book.catalog, book.corrections[id]).filter(it => {
    not if book.catalog.edition(it).language == "German" { leaves_german } else { leaves_english }
  })

  label = "{book.catalog.next_edition_id()}"
  Reissue { label, published: day, ticked }.save(edit book, id) catch _ { return }
}
