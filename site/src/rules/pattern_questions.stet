// When a pattern is given a chart that already has a correction, only the designer can say whether
// that pattern is affected, and in which sizes. This raises the question, lists it for the desk and
// takes her answer. trace.stet says how the pattern's editions stand meanwhile.
import ./book { Book, Refusal, changes_only_correction }
import ./catalog { Catalog, EditionId, Part, Pattern, PatternId, PatternSize }
import ./correction { Correction, CorrectionId, Finding }
import ./trace { editions_that_are, standing }
import ./trace_claims { prints_affected_size, sightings_reach, sizes_change_no_text }

pub data PatternQuestion { correction: CorrectionId, pattern: PatternId }

pub type SizeNames = List<Text> where not it.is_empty()

// She says `affected` of the whole pattern, and `affected_in` of just some of its sizes.
pub type Answer = unaffected | affected | affected_in(SizeNames)

pub spec fn asks_only_about(was: Correction, now: Correction, pattern: PatternId) -> Bool {
  identical(now, Correction { ..was, unanswered: now.unanswered, guessed: now.guessed })
    and (every edition in was.guessed { now.guessed.has(edition) })
    and every other: PatternId {
      other == pattern or now.unanswered.has(other) == was.unanswered.has(other)
    }
}

pub spec fn gains(before: Catalog, id: PatternId, pattern: Pattern, part: Part) -> Bool {
  part is :chart(name)
    and pattern.charts.has(name)
    and not (before.patterns.get(id) is some(was) and was.charts.has(name))
}

// A correction has a question for a pattern that gains its chart, and none for one that hasn't got
// it.
pub fn raise(correction: Correction, id: PatternId, before: Catalog, after: Catalog) -> Correction {
  claim asks_only_about(correction, result, id)
  claim if after.patterns.get(id) is some(pattern) and gains(before, id, pattern, correction.part) {
    (correction.sizes.is_empty() or result.unanswered.has(id)) and every edition: EditionId {
      if after.prints(edition, :words(id))
          and after.prints(edition, correction.part)
          and not before.prints(edition, correction.part) {
        result.guessed.has(edition) and result.unanswered.has(id)
      }
    }
  }

  var asked = copy correction
  if not has_chart(after, id, correction.part) {
    asked.unanswered.retain(other => other != id)
  } else if not has_chart(before, id, correction.part) {
    asked.guessed += after.printings(correction.part)
      .filter(it => not before.prints(it, correction.part) and not correction.guessed.has(it))
    if not correction.sizes.is_empty() or asked.guessed.any(it => after.prints(it, :words(id))) {
      asked.unanswered.push(id)
    }
  }

  asked
}

fn has_chart(catalog: Catalog, id: PatternId, part: Part) -> Bool {
  part is :chart(name) and catalog.patterns.get(id) is some(pattern) and pattern.charts.has(name)
}

// The patterns that the designer has to answer for. If the mistake is in every size, there's
// nothing to ask of one whose editions are faulty already.
pub fn patterns_asked(catalog: Catalog, correction: Correction) -> List<PatternId> {
  claim every pattern: PatternId {
    result.has(pattern)
      == (correction.unanswered.has(pattern)
        and (not correction.sizes.is_empty() or any id: EditionId {
          catalog.prints(id, :words(pattern))
            and standing(catalog, correction, id) == :source_unknown
        }))
  }

  correction.unanswered.filter(
    pattern => not correction.sizes.is_empty()
      or not waiting_editions(catalog, correction, pattern).is_empty()
  )
}

// The editions of a pattern that only a guess would spare, and that wait for her answer.
pub fn waiting_editions(
  catalog: Catalog,
  correction: Correction,
  pattern: PatternId,
) -> List<EditionId> {
  claim every id: EditionId {
    result.has(id)
      == (catalog.prints(id, :words(pattern))
        and standing(catalog, correction, id) == :source_unknown)
  }

  editions_that_are(catalog, correction, :source_unknown)
    .filter(id => catalog.prints(id, :words(pattern)))
}

spec fn is_open(book: Book, question: PatternQuestion) -> Bool {
  correction = book.corrections.get(question.correction) else return false
  correction.withdrawal is none and patterns_asked(book.catalog, correction).has(question.pattern)
}

// The questions that the desk asks.
pub fn open_in(book: Book) -> List<PatternQuestion> {
  claim every question: PatternQuestion { result.has(question) == is_open(book, question) }

  var found = List<PatternQuestion>()
  for id, correction in book.corrections {
    invariant every question: PatternQuestion {
      found.has(question) == (is_open(book, question) and not _rest.has(question.correction))
    }

    if not correction.is_withdrawn() {
      found += patterns_asked(book.catalog, correction)
        .map(pattern => PatternQuestion { correction: id, pattern })
    }
  }

  found
}

pub spec fn has_pattern_asked_about(book: Book, id: CorrectionId, edition: EditionId) -> Bool {
  any question in open_in(book) {
    question.correction == id and book.catalog.prints(edition, :words(question.pattern))
  }
}

// No edition is left "To check" for its sizes or its chart's source without a question about
// one of its patterns.
pub proof fn unanswered_edition_is_asked_about(book: Book, id: CorrectionId, edition: EditionId) {
  require book.corrections.has(id) and book.corrections[id].withdrawal is none
  require standing(book.catalog, book.corrections[id], edition) is :sizes_unknown | :source_unknown
  claim has_pattern_asked_about(book, id, edition)

  prove every pattern in book.corrections[id].unanswered {
    if book.catalog.prints(edition, :words(pattern)) {
      open_in(book).has(PatternQuestion { correction: id, pattern })
    }
  }
}

spec fn is_named(catalog: Catalog, given: Answer, size: PatternSize) -> Bool {
  match given {
    :unaffected => false
    :affected => catalog.patterns.get(size.pattern) is some(it) and it.sizes.has(size.name)
    :affected_in(names) => names.has(size.name)
  }
}

// The correction gains the sizes that are affected, unless it's in every size already.
pub fn answer(edit book: Book, id: CorrectionId, pattern: PatternId, given: Answer) {
  claim succeeds == ((old book).corrections.get(id) is some(was) and was.unanswered.has(pattern))
  claim if fails { identical(book, old book) }
  claim changes_only_correction(old book, book, id)
  claim if succeeds {
    (was, now) = ((old book).corrections[id], book.corrections[id])
    identical(now, Correction {
      ..was,
      sizes: now.sizes,
      unanswered: now.unanswered,
      findings: now.findings,
    })
      and (every size: PatternSize {
        now.sizes.has(size)
          == (was.sizes.has(size)
            or (not was.sizes.is_empty()
              and size.pattern == pattern
              and is_named(book.catalog, given, size)))
      })
      and every other: PatternId {
        now.unanswered.has(other) == (was.unanswered.has(other) and other != pattern)
      }
  }

  // If the pattern is affected, so is each of its editions that was waiting and prints such a size.
  claim if succeeds and given != :unaffected {
    (was, now) = ((old book).corrections[id], book.corrections[id])
    every edition: EditionId {
      if book.catalog.prints(edition, :words(pattern))
          and standing(book.catalog, was, edition) == :source_unknown
          and prints_affected_size(book.catalog, now, edition) {
        standing(book.catalog, now, edition) == :faulty
      }
    }
  }

  // Only a guess about that pattern is overruled, and never what she saw.
  claim if succeeds {
    (was, now) = ((old book).corrections[id], book.corrections[id])
    every edition: EditionId {
      now.findings.get(edition) == was.findings.get(edition)
        or (given != :unaffected and is_guessed_in(book.catalog, was, [pattern], edition))
    }
  }

  was = copy book.existing_correction(id)
  if not was.unanswered.has(pattern) { fail Refusal { reason: "That has already been answered." } }

  var correction = if given == :unaffected {
    copy was
  } else {
    with_affected(book.catalog, was, [pattern])
  }

  spec marked = correction
  if not was.sizes.is_empty() {
    correction.sizes += match given {
      :unaffected => []
      :affected => book.catalog.sizes_of(pattern)
      :affected_in(names) => names.map(name => PatternSize { pattern, name })
    }
  }

  correction.unanswered.retain(other => other != pattern)
  prove every edition: EditionId {
    trace.text_standing(book.catalog, correction, edition)
      == trace.text_standing(book.catalog, marked, edition)
  } by {
    sizes_change_no_text(book.catalog, marked, correction, edition)
  }

  book.corrections[id] = correction
}

// Ticking one of a pattern's sizes in the correction's own form answers for that pattern too.
pub fn answered_by_ticks(catalog: Catalog, correction: Correction) -> Correction {
  claim identical(result, Correction {
    ..correction,
    unanswered: result.unanswered,
    findings: result.findings,
  })

  claim every pattern: PatternId {
    result.unanswered.has(pattern)
      == (correction.unanswered.has(pattern)
        and every size in correction.sizes { size.pattern != pattern })
  }

  ticked =
    correction.unanswered.filter(pattern => correction.sizes.any(it => it.pattern == pattern))
  var answered = with_affected(catalog, correction, ticked)
  answered.unanswered.retain(pattern => not ticked.has(pattern))
  answered
}

// The designer's word that these patterns are affected overrules any guess about their editions.
fn with_affected(catalog: Catalog, correction: Correction, patterns: [PatternId]) -> Correction {
  claim identical(result, Correction { ..correction, findings: result.findings })
  claim every id: EditionId {
    if is_guessed_in(catalog, correction, patterns, id) {
      trace.text_standing(catalog, result, id) == :faulty
    } else {
      result.findings.get(id) == correction.findings.get(id)
    }
  }

  guessed = catalog.printings(correction.part)
    .filter(id => is_guessed_in(catalog, correction, patterns, id))

  // A copy of one of them is left to inherit it, so that it follows what she later finds there.
  firsts = guessed.filter(
    id => not (catalog.source_of(id, correction.part) is some(source) and guessed.has(source))
  )
  var marked = copy correction
  for at, id in firsts {
    invariant identical(marked, Correction { ..correction, findings: marked.findings })
    invariant every other: EditionId {
      marked.findings.get(other)
        == if firsts[..at].has(other) {
          some(Finding.has_mistake)
        } else {
          correction.findings.get(other)
        }
    }

    marked.findings[id] = :has_mistake
  }

  prove every id in guessed { trace.text_standing(catalog, marked, id) == :faulty } by {
    sightings_reach(catalog, marked, guessed, id)
  }

  marked
}

fn is_guessed_in(
  catalog: Catalog,
  correction: Correction,
  patterns: [PatternId],
  id: EditionId,
) -> Bool {
  patterns.any(pattern => catalog.prints(id, :words(pattern)))
    and trace.rests_on_a_guess(catalog, correction, id)
}
