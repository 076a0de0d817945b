// Checks that nothing in the book refers to something that isn't there. Every change and every
// book that's loaded goes through this, so the edits themselves needn't look ahead.
import ./book { Book, Refusal }
import ./catalog { Catalog, Edition, PatternSize }
import ./correction { Correction, CorrectionId }
import ./settled

// Makes the whole change, or none of it.
pub fn revise(edit book: Book, change: fn(edit Book) fails Refusal) {
  claim if fails { identical(book, old book) }
  claim settled.keeps_what_went_out(old book, book)
  claim settled.keeps_withdrawals(old book, book)
  claim settled.keeps_what_was_heard(old book, book)

  var revised = copy book
  change(edit revised)
  verify(revised)
  book = revised
}

// Another book owes nothing to the one that it replaces.
pub fn start_over(edit book: Book, other: Book) {
  verify(other)
  book = other
}

pub fn verify(book: Book) {
  claim if succeeds {
    every id: CorrectionId {
      if settled.is_out(book, id) { book.corrections.has(id) }
    }
  }

  for _, edition in book.catalog.editions { verify_edition(book.catalog, edition) }
  for id, correction in book.corrections { verify_correction(book.catalog, id, correction) }

  for _, buyer in book.buyers {
    if not buyer.purchases.all(bought => book.catalog.editions.has(bought.edition)) {
      fail Refusal { reason: "{buyer.name} has bought that edition." }
    }

    if not buyer.heard.all((news, _) => book.corrections.has(news.subject())) {
      fail Refusal { reason: "{buyer.name} has been told of that correction. Withdraw it instead." }
    }
  }

  for edition, shelf in book.shelves {
    if shelf.copies() > 0 and not book.catalog.editions.has(edition) {
      fail Refusal { reason: "There are copies of that edition on the shelf." }
    }

    if not shelf.slip.all(id => book.corrections.has(id)) {
      fail Refusal { reason: "That correction is on a slip on the shelf. Withdraw it instead." }
    }
  }
}

fn verify_edition(catalog: Catalog, edition: Edition) {
  if edition.patterns().is_empty() { fail Refusal { reason: "An edition needs a pattern." } }
  if not edition.patterns().all(id => catalog.patterns.has(id)) {
    fail Refusal { reason: "That pattern is in {edition.name()}." }
  }

  for piece in edition.pieces {
    if piece.source is some(source) and not catalog.prints(source, piece.part) {
      fail Refusal {
        reason: "{edition.name()} copied {catalog.part_name(piece.part)} from that edition.",
      }
    }
  }

  if missing_size(catalog, edition.sizes) is some(size) {
    fail Refusal { reason: "The size {size} is printed in {edition.name()}." }
  }
}

fn verify_correction(catalog: Catalog, id: CorrectionId, correction: Correction) {
  if not catalog.prints(correction.origin, correction.part) {
    fail Refusal { reason: "That is where the mistake in No. {id} first appeared." }
  }

  if missing_size(catalog, correction.sizes) is some(size) {
    fail Refusal { reason: "No. {id} is about the size {size}." }
  }

  patterns = catalog.patterns_with(correction.part)
  if not correction.sizes.all(size => patterns.has(size.pattern)) {
    fail Refusal { reason: "No. {id} is about that chart in this pattern's sizes." }
  }
}

fn missing_size(catalog: Catalog, sizes: [PatternSize]) -> Text? {
  for size in sizes {
    pattern = catalog.patterns.get(size.pattern) else return size.name
    if not pattern.sizes.has(size.name) { return size.name }
  }

  none
}
