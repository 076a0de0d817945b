// Records, amends and deletes corrections, and notes what the designer found in an edition.
import ./book { Book, Refusal, changes_only_correction }
import ./catalog { Catalog, EditionId, Part }
import ./correction { Correction, CorrectionId, Finding }
import ./pattern_questions
import ./replacing
import ./settled { honors, is_out, is_out_in }
import ./trace
import ./trace_claims { differs_only_at, fix_stops_at_translation }

pub fn next_id(book: Book) -> CorrectionId {
  claim not book.corrections.has(result)

  CorrectionId(Int(book.corrections.keys().max() else CorrectionId(0)) + 1)
}

pub fn record(edit book: Book, correction: Correction) {
  spec id = next_id(old book)
  claim book.corrections.get(id) is some(now)
    and identical(now, Correction { ..correction, reverses: now.reverses })
  claim changes_only_correction(old book, book, id)

  number = next_id(book)
  book.corrections[number] = replacing.noting_reversal(book, number, correction)
}

// The corrections that one to this part can name as replaced.
pub fn replaceable(book: Book, part: Part) -> List<CorrectionId> {
  book.corrections.filter((_, it) => it.is_withdrawn() and it.part == part).keys()
}

// Whether anyone has been told of it, or may find it on a slip.
pub fn has_gone_out(book: Book, id: CorrectionId) -> Bool {
  claim result == is_out(book, id)

  book.buyers.any((_, buyer) => buyer.was_given(id) or buyer.knows(:withdrawal(id)))
    or book.shelves.any((_, shelf) => shelf.slip.has(id))
}

// Whether its wording in another language has reached someone who reads that language.
pub fn is_translation_settled(book: Book, id: CorrectionId, language: Str) -> Bool {
  claim result
    == (is_out_in(book, id, language) and book.corrections[id].translations.has(language))

  correction = book.corrections.get(id) else return false
  correction.translations.has(language) and book.catalog.editions.any((number, edition) => {
    if edition.language != language or not edition.prints(correction.part) { return false }
    book.buyers.any((_, buyer) => buyer.owns(number) and buyer.knows(:correction(id)))
      or book.shelf(number).slip.has(id)
  })
}

// Nobody hears of a correction twice, so a change to what it says would never reach those who have
// heard. Where it began can still change, and a missing translation can be added.
pub fn amend(edit book: Book, id: CorrectionId, amended: Correction) {
  claim succeeds == honors(old book, id, amended)
  claim if fails { identical(book, old book) }
  claim if succeeds {
    identical(
      book.corrections.get(id),
      some(as_amended(book.catalog, amended, (old book).corrections[id])),
    )
  }

  claim changes_only_correction(old book, book, id)

  was = copy book.existing_correction(id)
  is_same_news = (amended.part, amended.wording) == (was.part, was.wording)
    and amended.sizes.is_empty() == was.sizes.is_empty()
    and was.sizes.all(size => amended.sizes.has(size))
    and amended.sizes.all(size => was.sizes.has(size) or was.unanswered.has(size.pattern))
  rewords_settled = was.translations.any((language, wording) => {
    amended.translations.get(language) != wording and is_translation_settled(book, id, language)
  })

  if rewords_settled or (not is_same_news and has_gone_out(book, id)) {
    fail Refusal { reason: "No. {id} has gone out. Withdraw it, and record a new correction." }
  }

  book.corrections[id] = as_amended(book.catalog, amended, was)
}

// The correction as an edit leaves it.
pub fn as_amended(catalog: Catalog, amended: Correction, was: Correction) -> Correction {
  pattern_questions.answered_by_ticks(catalog, with_history(amended, was))
}

// What was seen, guessed and asked still holds, unless the correction is now about another part.
fn with_history(amended: Correction, was: Correction) -> Correction {
  claim identical(result, Correction {
    ..amended,
    unanswered: result.unanswered,
    guessed: result.guessed,
    findings: result.findings,
    reverses: result.reverses,
    recorded: was.recorded,
    withdrawal: was.withdrawal,
  })

  claim if amended.part == was.part {
    identical(result.unanswered, was.unanswered)
      and identical(result.guessed, was.guessed)
      and result.reverses == was.reverses
      and every id: EditionId {
        result.findings.get(id) == if id == amended.origin { none } else { was.findings.get(id) }
      }
  } else {
    result.unanswered.is_empty()
      and result.guessed.is_empty()
      and result.findings.is_empty()
      and result.reverses is none
  }

  var now = Correction {
    ..amended,
    unanswered: [],
    guessed: [],
    findings: Map(),
    reverses: none,
    recorded: was.recorded,
    withdrawal: was.withdrawal,
  }

  if amended.part == was.part {
    (now.unanswered, now.guessed) = (was.unanswered, was.guessed)
    (now.findings, now.reverses) = (was.findings, was.reverses)
    now.findings.swap_remove(amended.origin)
  }

  now
}

pub fn remove(edit book: Book, id: CorrectionId) {
  claim not book.corrections.has(id) and changes_only_correction(old book, book, id)

  book.corrections.retain((other, _) => other != id)
}

// With no finding, the edition goes back to what it inherits.
pub fn set_finding(edit book: Book, id: CorrectionId, edition: EditionId, finding: Finding?) {
  claim succeeds == (old book).corrections.has(id)
  claim changes_only_correction(old book, book, id)
  claim if (old book).corrections.get(id) is some(was) {
    book.corrections.get(id) is some(now)
      and identical(now, Correction { ..was, findings: now.findings })
      and now.findings.get(edition) == finding
      and differs_only_at(was, now, edition)
  }

  // Either answer settles the question.
  claim if succeeds and finding is not none {
    trace.standing(book.catalog, book.corrections[id], edition) != :unchecked
  }

  // Marking one edition as right never makes one in another language fixed.
  claim if finding == :is_right and (old book).corrections.get(id) is some(was) {
    every other: EditionId {
      if trace.standing(book.catalog, book.corrections[id], other) == :fixed
          and trace.standing(book.catalog, was, other) != :fixed {
        book.catalog.editions.get(other)?.language == book.catalog.editions.get(edition)?.language
      }
    }
  }

  var correction = copy book.existing_correction(id)
  spec before = correction
  match finding {
    some(seen) => correction.findings[edition] = seen
    none => correction.findings.swap_remove(edition)
  }

  if finding == :is_right {
    prove every other: EditionId {
      if trace.standing(book.catalog, correction, other) == :fixed
          and trace.standing(book.catalog, before, other) != :fixed {
        book.catalog.share_language(edition, other)
      }
    } by {
      fix_stops_at_translation(book.catalog, before, correction, edition, other)
    }
  }

  book.corrections[id] = correction
}
