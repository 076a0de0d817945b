// Withdraws a correction, and builds the reversal that changes it back where it was printed.
import time { Date }
import ./book { Book, Refusal, changes_only_correction }
import ./catalog { Catalog, EditionId }
import ./correcting { next_id }
import ./correction { Correction, CorrectionId, Finding, Withdrawal, Wording }
import ./pattern_questions
import ./trace
import ./trace_claims { fix_has_a_start, mirror_follows_the_fix, mirrored_finding, mirrors }

// A withdrawal is final, so that each buyer hears of it once too.
pub fn withdraw(edit book: Book, id: CorrectionId, withdrawal: Withdrawal) {
  claim succeeds == ((old book).corrections.get(id) is some(was) and was.withdrawal is none)
  claim if fails { identical(book, old book) }
  claim if succeeds {
    identical(
      book.corrections.get(id),
      some(Correction { ..(old book).corrections[id], withdrawal }),
    )
  }

  claim changes_only_correction(old book, book, id)

  if book.existing_correction(id).is_withdrawn() {
    fail Refusal { reason: "No. {id} is already withdrawn." }
  }

  book.corrections[id].withdrawal = withdrawal
}

// Withdraws a correction, and records another that changes it back wherever it was printed.
pub fn withdraw_and_reverse(edit book: Book, id: CorrectionId, withdrawal: Withdrawal) {
  spec next = next_id(old book)
  claim succeeds
    == ((old book).corrections.get(id) is some(was)
      and was.withdrawal is none
      and pattern_questions.patterns_asked(book.catalog, was).is_empty()
      and every edition: EditionId { trace.standing(book.catalog, was, edition) != :unchecked })
  claim if succeeds {
    was = (old book).corrections[id]
    identical(book.corrections.get(id), some(Correction { ..was, withdrawal }))
      and identical(book.corrections.get(next), reversal(book.catalog, id, was, withdrawal.date))
  }

  claim if succeeds {
    every edition: EditionId {
      (book.corrections.get(next) is some(back)
          and trace.standing(book.catalog, back, edition) == :faulty)
        == (trace.standing(book.catalog, (old book).corrections[id], edition) == :fixed)
    }
  }

  correction = copy book.existing_correction(id)
  if trace.editions_that_are(book.catalog, correction, :unchecked).first() is some(unchecked) {
    fail Refusal { reason: "Check {book.catalog.edition(unchecked).name()} first." }
  }

  // The reversal is about the same sizes, and goes by the same sources.
  if pattern_questions.patterns_asked(book.catalog, correction).first() is some(pattern) {
    name = book.catalog.pattern(pattern).name
    what = if correction.sizes.is_empty() {
      "whether {name} is"
    } else {
      "which sizes of {name} are"
    }

    fail Refusal { reason: "Say {what} affected first." }
  }

  number = next_id(book)
  withdraw(edit book, id, withdrawal)
  if reversal(book.catalog, id, correction, withdrawal.date) is some(back) {
    book.corrections[number] = back
  }
}

// An edition that prints none of the sizes has no change to take back.
spec fn may_have_the_change(catalog: Catalog, correction: Correction, id: EditionId) -> Bool {
  trace.traced_standing(catalog, correction, id) is :fixed | :unchecked
}

// If a correction was wrong, so is each edition that printed it. This is the correction that
// changes them back, or none if no edition did.
pub fn reversal(
  catalog: Catalog,
  number: CorrectionId,
  correction: Correction,
  today: Date,
) -> Correction? {
  claim (result is none) == every id: EditionId { not may_have_the_change(catalog, correction, id) }
  claim if result is some(back) {
    every id: EditionId {
      (trace.standing(catalog, back, id) == :faulty) == may_have_the_change(catalog, correction, id)
    }
  }

  // It stands, replaces nothing, and says the opposite in every language.
  claim if result is some(back) {
    back.withdrawal is none
      and back.replaces is none
      and back.reverses == number
      and back.language == correction.language
      and undoes(back.wording, correction.wording)
      and every language, wording in correction.translations {
        back.translations.get(language) is some(it) and undoes(it, wording)
      }
  }

  var findings = Map<EditionId, Finding>()
  printings = catalog.printings(correction.part)
  for at, id in printings {
    invariant every other: EditionId {
      findings.get(other)
        == if printings[..at].has(other) {
          mirrored_finding(catalog, correction, other)
        } else {
          none
        }
    }

    match (correction.finding_in(id), trace.text_standing(catalog, correction, id)) {
      (some(_), :fixed) => findings[id] = :has_mistake
      (some(_), :faulty) => findings[id] = :is_right
      else => {}
    }
  }

  prove every id: EditionId {
    findings.get(id) == mirrored_finding(catalog, correction, id)
  }

  changed = printings.first_where(
    id => trace.traced_standing(catalog, correction, id) is :fixed | :unchecked
  ) else return none
  proof fix_has_a_start(catalog, correction, changed)
  origin = try findings.keys().first_where(id => findings[id] == :has_mistake)
  findings.swap_remove(origin)
  back = Correction {
    ..correction,
    unanswered: [],
    guessed: [],
    origin,
    findings,
    wording: correction.wording.reversed(),
    translations: Map.of_pairs(
      correction.translations.map((language, it) => (language, it.reversed()))
    ),
    recorded: today,
    withdrawal: none,
    replaces: none,
    reverses: number,
  }

  prove mirrors(catalog, correction, back)
  prove every id: EditionId {
    (trace.standing(catalog, back, id) == :faulty) == may_have_the_change(catalog, correction, id)
  } by {
    mirror_follows_the_fix(catalog, correction, back, id)
  }

  back
}

spec fn undoes(back: Wording, wording: Wording) -> Bool {
  back.place == wording.place and back.wrong == wording.right and back.right == wording.wrong
}
