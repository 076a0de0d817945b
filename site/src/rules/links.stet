// Checks that nothing in the book refers to something that isn't there. Every change and every
// book that's loaded goes through this, so the edits themselves needn't look ahead.
import ./book { Book, Refusal }
import ./catalog { Catalog, Edition, PatternSize }
import ./correction { Correction, CorrectionId }
import ./settled

// Whether everything that the book refers to is in it.
pub spec fn is_whole(book: Book) -> Bool {
  catalog = book.catalog
  has_usable_ids(book)
    and book.has_one_buyer_per_address()
    and has_whole_outbox(book)
    and has_whole_products(book)
    and (every _, edition in catalog.editions { is_whole_edition(catalog, edition) })
    and (every _, correction in book.corrections { is_whole_correction(catalog, correction) })
    and (every _, correction in book.corrections { has_what_it_replaces(book, correction) })
    and (every _, buyer in book.buyers {
      (every bought in buyer.purchases { catalog.editions.has(bought.edition) })
        and (every bought in buyer.purchases {
          every id in bought.slip { book.corrections.has(id) }
        })
        and every news, _ in buyer.heard { book.corrections.has(news.subject()) }
    })
    and every edition, shelf in book.shelves {
      (shelf.bare + shelf.slipped == 0 or catalog.editions.has(edition))
        and every id in shelf.slip { book.corrections.has(id) }
    }
}

spec fn has_whole_outbox(book: Book) -> Bool {
  (every to, _ in book.outbox.letters { book.buyers.has(to) })
    and every edition, _ in book.outbox.slips { book.catalog.editions.has(edition) }
}

// A title is known by its name, so a link to one that has gone can't be taken for another.
spec fn has_whole_products(book: Book) -> Bool {
  every _, link in book.products {
    if link.target is some(:edition(id)) { book.catalog.editions.has(id) }
  }
}

spec fn is_whole_edition(catalog: Catalog, edition: Edition) -> Bool {
  (any piece in edition.pieces { piece.part is :words(_) })
    and has_sizes(catalog, edition.sizes)
    and every piece in edition.pieces {
      (if piece.part is :words(id) { catalog.patterns.has(id) })
        and if piece.source is some(source) { catalog.prints(source, piece.part) }
    }
}

spec fn is_whole_correction(catalog: Catalog, correction: Correction) -> Bool {
  catalog.prints(correction.origin, correction.part)
    and (every edition, _ in correction.findings { catalog.editions.has(edition) })
    and (every edition in correction.guessed { catalog.editions.has(edition) })
    and has_sizes(catalog, correction.sizes)
    and (every pattern in correction.unanswered {
      catalog.patterns_with(correction.part).has(pattern)
    })
    and every size in correction.sizes { catalog.patterns_with(correction.part).has(size.pattern) }
}

spec fn has_sizes(catalog: Catalog, sizes: [PatternSize]) -> Bool {
  every size in sizes {
    catalog.patterns.get(size.pattern) is some(pattern) and pattern.sizes.has(size.name)
  }
}

// Makes the whole change, or none of it.
pub fn revise(edit book: Book, change: fn(edit Book) fails Refusal) {
  claim if fails { identical(book, old book) } else { is_whole(book) }
  claim settled.keeps_what_went_out(old book, book)
  claim settled.keeps_withdrawals(old book, book)
  claim settled.keeps_what_was_heard(old book, book)

  var revised = copy book
  change(edit revised)
  verify(revised)
  book = revised
}

// Another book owes nothing to the one that it replaces.
pub fn start_over(edit book: Book, other: Book) {
  claim succeeds == is_whole(other)
  claim identical(book, if succeeds { other } else { old book })

  verify(other)
  book = other
}

pub fn verify(book: Book) {
  claim succeeds == is_whole(book)

  if not has_usable_ids(book) { fail Refusal { reason: "The book has run out of numbers." } }
  for _, edition in book.catalog.editions { verify_edition(book.catalog, edition) }
  prove every _, edition in book.catalog.editions { is_whole_edition(book.catalog, edition) }
  for id, correction in book.corrections { verify_correction(book.catalog, id, correction) }
  prove every _, correction in book.corrections { is_whole_correction(book.catalog, correction) }
  verify_replacements(book)
  verify_addresses(book)
  verify_outbox(book)
  verify_products(book)

  for _, buyer in book.buyers {
    if not buyer.purchases.all(bought => book.catalog.editions.has(bought.edition)) {
      fail Refusal { reason: "{buyer.name} has bought that edition." }
    }

    if not buyer.heard.all((news, _) => book.corrections.has(news.subject()))
        or not buyer.purchases.all(bought => bought.slip.all(id => book.corrections.has(id))) {
      fail Refusal { reason: "{buyer.name} has been told of that correction. Withdraw it instead." }
    }
  }

  for edition, shelf in book.shelves {
    if shelf.copies() > 0 and not book.catalog.editions.has(edition) {
      fail Refusal { reason: "There are copies of that edition on the shelf." }
    }

    if not shelf.slip.all(id => book.corrections.has(id)) {
      fail Refusal { reason: "That correction is on a slip on the shelf. Withdraw it instead." }
    }
  }
}

fn verify_addresses(book: Book) {
  claim succeeds == book.has_one_buyer_per_address()

  if not book.has_one_buyer_per_address() {
    fail Refusal { reason: "A former address has to belong to just one buyer." }
  }
}

// Whoever took that address or that id next would be taken to have had the letter or the slip.
fn verify_outbox(book: Book) {
  claim succeeds == has_whole_outbox(book)

  if not book.outbox.letters.all((to, _) => book.buyers.has(to))
      or not book.outbox.slips.all((edition, _) => book.catalog.editions.has(edition)) {
    fail Refusal { reason: "A letter or a slip for that is still to be marked." }
  }
}

fn verify_products(book: Book) {
  claim succeeds == has_whole_products(book)

  for name, link in book.products {
    if link.target is some(:edition(id)) and not book.catalog.editions.has(id) {
      fail Refusal { reason: "The product {name} is linked to that edition." }
    }
  }
}

fn verify_replacements(book: Book) {
  claim succeeds
    == every _, correction in book.corrections { has_what_it_replaces(book, correction) }

  for id, correction in book.corrections {
    if not has_what_it_replaces(book, correction) {
      fail Refusal { reason: "No. {id} needs the withdrawn correction that it replaces." }
    }
  }
}

fn has_what_it_replaces(book: Book, correction: Correction) -> Bool {
  id = correction.replaces else return true
  book.corrections.get(id) is some(it) and it.is_withdrawn() and it.part == correction.part
}

// Ids count from 1, and the next one has to fit in an Int.
fn has_usable_ids(book: Book) -> Bool {
  book.catalog.patterns.all((id, _) => 0 < Int(id) < Int.max_value())
    and book.catalog.editions.all((id, _) => 0 < Int(id) < Int.max_value())
    and book.corrections.all((id, _) => 0 < Int(id) < Int.max_value())
}

fn verify_edition(catalog: Catalog, edition: Edition) {
  claim succeeds == is_whole_edition(catalog, edition)

  if edition.patterns().is_empty() { fail Refusal { reason: "An edition needs a pattern." } }
  if not edition.patterns().all(id => catalog.patterns.has(id)) {
    fail Refusal { reason: "That pattern is in {edition.name()}." }
  }

  for piece in edition.pieces {
    if piece.source is some(source) and not catalog.prints(source, piece.part) {
      fail Refusal {
        reason: "{edition.name()} copied {catalog.part_name(piece.part)} from that edition.",
      }
    }
  }

  if missing_size(catalog, edition.sizes) is some(size) {
    fail Refusal { reason: "The size {size} is printed in {edition.name()}." }
  }
}

fn verify_correction(catalog: Catalog, id: CorrectionId, correction: Correction) {
  claim succeeds == is_whole_correction(catalog, correction)

  if not catalog.prints(correction.origin, correction.part) {
    fail Refusal { reason: "That is where the mistake in No. {id} first appeared." }
  }

  // The next edition to be added could take the same id, and would then seem to have been checked.
  if not correction.findings.all((edition, _) => catalog.editions.has(edition))
      or not correction.guessed.all(edition => catalog.editions.has(edition)) {
    fail Refusal { reason: "That edition has been removed." }
  }

  if missing_size(catalog, correction.sizes) is some(size) {
    fail Refusal { reason: "No. {id} is about the size {size}." }
  }

  patterns = catalog.patterns_with(correction.part)
  if not correction.sizes.all(size => patterns.has(size.pattern)) {
    fail Refusal { reason: "No. {id} is about that chart in this pattern's sizes." }
  }

  if not correction.unanswered.all(pattern => patterns.has(pattern)) {
    fail Refusal { reason: "No. {id} is waiting for the sizes of that pattern." }
  }
}

fn missing_size(catalog: Catalog, sizes: [PatternSize]) -> Text? {
  for size in sizes {
    pattern = catalog.patterns.get(size.pattern) else return size.name
    if not pattern.sizes.has(size.name) { return size.name }
  }

  none
}
