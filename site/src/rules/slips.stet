// Works out the slip that belongs in each printed copy on the shelf.
import ./book { Book }
import ./catalog { EditionId }
import ./correction { CorrectionId }
import ./shelf { Copies }
import ./trace
import ./trace_claims { has_mistake, trace_is_exact }

pub fn slip_for(book: Book, edition: EditionId) -> List<CorrectionId> {
  claim every id: CorrectionId {
    result.has(id)
      == (book.corrections.get(id) is some(correction)
        and correction.withdrawal is none
        and has_mistake(book.catalog, correction, edition))
  }

  var slip = List<CorrectionId>()
  for id, correction in book.corrections {
    proof trace_is_exact(book.catalog, correction, edition)
    if not correction.is_withdrawn() and trace.is_faulty(book.catalog, correction, edition) {
      slip.push(id)
    }
  }

  slip
}

// How many copies need a slip put in, changed or taken out.
pub fn copies_to_open(book: Book, edition: EditionId) -> Int {
  book.shelf(edition).out_of_date(slip_for(book, edition))
}

pub fn mark_slipped(edit book: Book, edition: EditionId, slip: [CorrectionId]) {
  book.shelves[edition] = book.shelf(edition).with_slip(slip)
}

pub fn recount(edit book: Book, edition: EditionId, copies: Copies) {
  book.shelves[edition] = book.shelf(edition).recounted(copies)
}
