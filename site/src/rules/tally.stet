// The figures that the page shows.
import email { Email }
import ./buyer { Buyer, Telling }
import ./book { Book }
import ./catalog { EditionId }
import ./correction { Correction, CorrectionId }
import ./notices
import ./pattern_questions { has_pattern_asked_about, unanswered_edition_is_asked_about }
import ./replacing
import ./slips
import ./trace
import ./trace_claims {
  descends_from, has_mistake, is_exposed, is_known_right, prints_affected_size, standings_are_exact,
}

// Those who hold a copy with a mistake that stands, whether or not they've been told.
pub fn faulty_holders(book: Book) -> Int {
  book.buyers.count(
    (_, buyer) => book.corrections.any(
      (id, correction) => not correction.is_withdrawn()
        and replacing.has_copy_that_needs(book, id, buyer)
    )
  )
}

pub fn copies_to_open(book: Book) -> Int {
  book.catalog.editions.keys().sum(edition => slips.copies_to_open(book, edition))
}

// A translation that has to be looked at before its buyers can be told, or left in peace.
pub data Check { correction: CorrectionId, edition: EditionId }

// A copy of an unchecked translation isn't asked about, since one look at that settles both.
spec fn needs_a_look(book: Book, check: Check) -> Bool {
  correction = book.corrections.get(check.correction) else return false
  source = book.catalog.source_of(check.edition, correction.part)
  correction.withdrawal is none
    and trace.standing(book.catalog, correction, check.edition) == :unchecked
    and not (source is some(it) and trace.standing(book.catalog, correction, it) == :unchecked)
}

pub fn checks(book: Book) -> List<Check> {
  claim every check: Check { result.has(check) == needs_a_look(book, check) }

  var found = List<Check>()
  for id, correction in book.corrections {
    invariant every check: Check {
      found.has(check) == (needs_a_look(book, check) and not _rest.has(check.correction))
    }

    if correction.is_withdrawn() { continue }
    printings = book.catalog.printings(correction.part)
    spec earlier = found
    for at, edition in printings {
      invariant every check: Check {
        found.has(check)
          == (earlier.has(check)
            or (needs_a_look(book, check)
              and check.correction == id
              and printings[..at].has(check.edition)))
      }

      source = book.catalog.source_of(edition, correction.part) else continue
      if trace.standing(book.catalog, correction, edition) == :unchecked
          and trace.standing(book.catalog, correction, source) != :unchecked {
        found.push(Check { correction: id, edition })
      }
    }
  }

  found
}

// Whether the desk asks about this edition, or about one that it was copied from.
spec fn is_asked_about(book: Book, id: CorrectionId, edition: EditionId) -> Bool {
  correction = book.corrections.get(id) else return false
  any check in checks(book) {
    check.correction == id and descends_from(book.catalog, correction.part, edition, check.edition)
  }
}

// Its buyers hear nothing until it's checked, so no edition is left "To check" without a question.
pub proof fn unchecked_edition_is_asked_about(book: Book, id: CorrectionId, edition: EditionId) {
  require book.corrections.has(id) and book.corrections[id].withdrawal is none
  require trace.standing(book.catalog, book.corrections[id], edition) == :unchecked
  claim is_asked_about(book, id, edition)
  decreases max(Int(edition), 0)

  if book.catalog.source_of(edition, book.corrections[id].part) is some(source)
      and trace.standing(book.catalog, book.corrections[id], source) == :unchecked {
    unchecked_edition_is_asked_about(book, id, source)
  } else {
    prove checks(book).has(Check { correction: id, edition })
  }
}

// Nobody knits from a copy that may be wrong while the page says that there's nothing to do.
pub proof fn nobody_is_overlooked(book: Book, buyer: Buyer, id: CorrectionId, edition: EditionId) {
  require book.corrections.has(id) and book.corrections[id].withdrawal is none
  require any bought in buyer.purchases { bought.edition == edition }
  require is_exposed(book.catalog, book.corrections[id], edition)
  require prints_affected_size(book.catalog, book.corrections[id], edition)
  require not is_known_right(book.catalog, book.corrections[id], edition)
  claim buyer.knows(:correction(id))
    or notices.owed(book, buyer).has(:correction(id))
    or notices.owed(book, buyer).has(:replacement(id))
    or replacing.is_wholly_displaced(book, id, edition)
    or is_asked_about(book, id, edition)
    or has_pattern_asked_about(book, id, edition)

  standings_are_exact(book.catalog, book.corrections[id], edition)
  if trace.standing(book.catalog, book.corrections[id], edition) == :source_unknown {
    unanswered_edition_is_asked_about(book, id, edition)
  }

  if trace.standing(book.catalog, book.corrections[id], edition) == :unchecked {
    unchecked_edition_is_asked_about(book, id, edition)
  }
}

// How many people own an edition, however many copies each has.
pub fn owners(book: Book, edition: EditionId) -> Int {
  book.buyers.count((_, buyer) => buyer.owns(edition))
}

// Someone whom a correction concerns. If it's withdrawn, `told` is about the follow-up.
pub data Concerned { email: Email, name: Text, editions: List<EditionId>, told: Telling? }

// Those who hold a faulty copy or, once a correction is withdrawn, those who had heard of it.
pub fn concerned(book: Book, id: CorrectionId, correction: Correction) -> List<Concerned> {
  claim every it in result { book.buyers.has(it.email) }
  claim every email, buyer in book.buyers {
    (any it in result { it.email == email })
      == if correction.withdrawal is none {
        any bought in buyer.purchases {
          has_mistake(book.catalog, correction, bought.edition)
            and not replacing.is_wholly_displaced(book, id, bought.edition)
        }
      } else {
        buyer.was_given(id)
      }
  }

  faulty = trace.faulty_editions(book.catalog, correction)
    .filter(it => not replacing.is_wholly_displaced(book, id, it))
  prove every _, buyer in book.buyers {
    faulty.filter(edition => buyer.owns(edition)).is_empty() == not any bought in buyer.purchases {
      has_mistake(book.catalog, correction, bought.edition)
        and not replacing.is_wholly_displaced(book, id, bought.edition)
    }
  }

  book.buyers.filter_map((email, buyer) => {
    tellings = buyer.tellings()
    editions = faulty.filter(edition => buyer.owns(edition))
    if correction.is_withdrawn() {
      if not buyer.was_given(id) { return none }
      Concerned { email, name: buyer.name, editions, told: tellings.get(:withdrawal(id)) }
    } else {
      if editions.is_empty() { return none }
      Concerned { email, name: buyer.name, editions, told: tellings.get(:correction(id)) }
    }
  })
}
