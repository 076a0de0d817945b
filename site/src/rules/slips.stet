// Works out the slip that belongs in each printed copy on the shelf.
import ./book { Book, keeps_other_shelves }
import ./catalog { EditionId }
import ./correction { CorrectionId }
import ./replacing
import ./shelf { Copies, Shelf }

pub fn slip_for(book: Book, edition: EditionId) -> List<CorrectionId> {
  claim every id: CorrectionId {
    result.has(id)
      == (book.corrections.get(id) is some(correction)
        and correction.withdrawal is none
        and replacing.is_needed(book, id, edition))
  }

  claim every id: CorrectionId { result.count_of(id) <= 1 }

  var slip = List<CorrectionId>()
  for id, correction in book.corrections {
    if not correction.is_withdrawn() and replacing.needs(book, id, edition) { slip.push(id) }
  }

  slip
}

// How many copies need a slip put in, changed or taken out.
pub fn copies_to_open(book: Book, edition: EditionId) -> Int {
  // A shelf is passed over only if every copy on it has just the slip that it should.
  spec shelf = book.shelves.get(edition) else Shelf {}
  spec slip = slip_for(book, edition)
  claim result == shelf.bare + shelf.slipped - shelf.copies_with(slip)

  book.shelf(edition).out_of_date(slip_for(book, edition))
}

pub fn mark_slipped(edit book: Book, edition: EditionId, slip: [CorrectionId]) {
  claim book.shelf(edition).copies_with(slip) == (old book).shelf(edition).copies()
  claim book.shelf(edition).copies() == (old book).shelf(edition).copies()
  claim changes_only(old book, book, edition)

  book.shelves[edition] = book.shelf(edition).with_slip(slip)
}

pub fn recount(edit book: Book, edition: EditionId, copies: Copies) {
  // Counting never puts a slip in a copy, or changes what one says.
  spec was = (old book).shelf(edition)
  claim book.shelf(edition).copies() == copies and book.shelf(edition).slipped <= was.slipped
  claim book.shelf(edition).slipped == 0 or book.shelf(edition).slip == was.slip
  claim changes_only(old book, book, edition)

  // Nobody knows which copies have gone, so any that needed attention may still be there.
  spec slip = slip_for(old book, edition)
  claim book.shelf(edition).copies_with(slip)
    <= max(0, copies - (was.copies() - was.copies_with(slip)))

  needs_slip = not slip_for(book, edition).is_empty()
  book.shelves[edition] = book.shelf(edition).recounted(copies, needs_slip)
}

// Whether the rest of the book is as it was, apart from one shelf.
spec fn changes_only(before: Book, after: Book, edition: EditionId) -> Bool {
  identical(after, Book { ..before, shelves: after.shelves })
    and keeps_other_shelves(before, after, edition)
}
