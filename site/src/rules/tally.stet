// The figures that the page shows.
import email { Email }
import ./buyer { Telling }
import ./book { Book }
import ./catalog { EditionId }
import ./correction { Correction, CorrectionId }
import ./notices
import ./slips
import ./trace

// Those who hold a copy with a mistake that stands, whether or not they've been told.
pub fn faulty_holders(book: Book) -> Int {
  book.buyers.count(
    (_, buyer) => book.corrections.any(
      (_, correction) => not correction.is_withdrawn()
        and notices.holds_faulty_copy(book.catalog, correction, buyer)
    )
  )
}

pub fn copies_to_open(book: Book) -> Int {
  book.catalog.editions.keys().sum(edition => slips.copies_to_open(book, edition))
}

// A translation that has to be looked at before its buyers can be told, or left in peace.
pub data Check { correction: CorrectionId, edition: EditionId }

// A copy of an unchecked translation isn't listed, since one look at that settles both.
pub fn checks(book: Book) -> List<Check> {
  var found = List<Check>()
  for id, correction in book.corrections {
    if correction.is_withdrawn() { continue }
    for edition in book.catalog.printings(correction.part) {
      source = book.catalog.source_of(edition, correction.part) else continue
      if trace.standing(book.catalog, correction, edition) == :unchecked
          and trace.standing(book.catalog, correction, source) != :unchecked {
        found.push(Check { correction: id, edition })
      }
    }
  }

  found
}

// How many people own an edition, however many copies each has.
pub fn owners(book: Book, edition: EditionId) -> Int {
  book.buyers.count((_, buyer) => buyer.owns(edition))
}

pub fn faulty_editions(book: Book, correction: Correction) -> List<EditionId> {
  book.catalog.printings(correction.part)
    .filter(id => trace.is_faulty(book.catalog, correction, id))
}

// Someone whom a correction concerns. If it's withdrawn, `told` is about the follow-up.
pub data Concerned { email: Email, name: Text, editions: List<EditionId>, told: Telling? }

// Those who hold a faulty copy or, once a correction is withdrawn, those who had heard of it.
pub fn concerned(book: Book, id: CorrectionId, correction: Correction) -> List<Concerned> {
  faulty = faulty_editions(book, correction)
  book.buyers.filter_map((email, buyer) => {
    heard = buyer.heard.get(:correction(id))
    editions = faulty.filter(edition => buyer.owns(edition))
    if correction.is_withdrawn() {
      if heard is none { return none }
      Concerned { email, name: buyer.name, editions, told: buyer.heard.get(:withdrawal(id)) }
    } else {
      if editions.is_empty() { return none }
      Concerned { email, name: buyer.name, editions, told: heard }
    }
  })
}
