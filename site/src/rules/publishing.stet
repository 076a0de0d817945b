// Adds, changes and removes patterns and editions.
import ./book { Book, Refusal }
import ./catalog { Catalog, Edition, EditionId, Part, Pattern, PatternId, Piece }
import ./correction { Correction, CorrectionId, Finding }
import ./links
import ./pattern_questions { asks_only_about, gains }
import ./product { Link, Target }
import ./sparing { Spared, is_spared }
import ./spelling { is_same_name }
import ./trace { standing }
import ./trace_claims { differs_only_at, later_editions_change_nothing }

// Whether nothing has changed but the catalog, and what was seen in one edition.
pub spec fn changes_only(before: Book, after: Book, edition: EditionId) -> Bool {
  identical(after, Book { ..before, catalog: after.catalog, corrections: after.corrections })
    and after.corrections.size == before.corrections.size
    and every number, was in before.corrections {
      after.corrections.get(number) is some(now)
        and identical(now, Correction { ..was, findings: now.findings })
        and differs_only_at(was, now, edition)
    }
}

// Whether nothing has changed but the catalog, and what the corrections ask about one pattern.
spec fn changes_only_questions(before: Book, after: Book, pattern: PatternId) -> Bool {
  identical(after, Book { ..before, catalog: after.catalog, corrections: after.corrections })
    and (every number: CorrectionId {
      after.corrections.has(number) == before.corrections.has(number)
    })
    and every number, was in before.corrections {
      after.corrections.get(number) is some(now) and asks_only_about(was, now, pattern)
    }
}

spec fn words_of(pieces: [Piece]) -> [Piece] { pieces.filter(piece => piece.part is :words(_)) }

// Whether an edition is the same in all but its charts, which follow its patterns.
pub spec fn differ_only_in_charts(before: Edition?, after: Edition?) -> Bool {
  was = before else return after is none
  now = after else return false
  identical(now, Edition { ..was, pieces: now.pieces })
    and words_of(now.pieces) == words_of(was.pieces)
}

// With no id, the pattern is a new one. `agreed` is what the designer was warned of, and accepted.
pub fn save_pattern(edit book: Book, id: PatternId?, pattern: Pattern, agreed: [Spared] = []) {
  spec saved = id else (old book).catalog.next_pattern_id()
  claim changes_only_questions(old book, book, saved)

  // It's saved as it was typed, and no other pattern changes. Editions change only in their charts.
  claim if succeeds {
    book.catalog.patterns.get(saved) is some(now)
      and (now.name, now.charts) == (pattern.name, pattern.charts)
      and if pattern.sizes.is_empty() {
        now.sizes == ["One size"]
      } else {
        now.sizes == pattern.sizes
      }
  }

  claim every other: PatternId {
    other == saved
      or identical(book.catalog.patterns.get(other), (old book).catalog.patterns.get(other))
  }

  claim every other: EditionId {
    differ_only_in_charts((old book).catalog.editions.get(other), book.catalog.editions.get(other))
  }

  // Nobody has looked at a pattern's sizes for the mistakes in a chart that it's just been given.
  claim if succeeds {
    every _, correction in book.corrections {
      every edition: EditionId {
        if gains((old book).catalog, saved, pattern, correction.part)
            and book.catalog.prints(edition, :words(saved))
            and trace.text_standing(book.catalog, correction, edition) == :faulty {
          standing(book.catalog, correction, edition) != :other_sizes
        }
      }
    }
  }

  // Wherever the page guesses that an edition got its new chart, only the designer can spare it.
  claim if succeeds {
    every _, correction in book.corrections {
      every edition: EditionId {
        if gains((old book).catalog, saved, pattern, correction.part)
            and book.catalog.prints(edition, :words(saved))
            and book.catalog.prints(edition, correction.part)
            and not (old book).catalog.prints(edition, correction.part)
            and correction.withdrawal is none
            and correction.findings.get(edition) != :is_right {
          standing(book.catalog, correction, edition) is not (:clear | :fixed | :other_sizes)
        }
      }
    }
  }

  // No edition is spared from a standing correction behind the designer's back.
  claim if succeeds {
    every it: Spared { agreed.has(it) or not is_spared(old book, book, it) }
  }

  before = copy book
  put_pattern(edit book, id, pattern)
  if not sparing.between(before, book).all(it => agreed.has(it)) {
    fail Refusal { reason: "That would take a correction off an edition. Save again to see which." }
  }
}

// What the designer has to agree to, before this pattern can be saved.
pub fn would_spare(book: Book, id: PatternId?, pattern: Pattern) -> List<Spared> {
  var after = copy book
  put_pattern(edit after, id, pattern)
  links.verify(after)
  sparing.between(book, after)
}

fn put_pattern(edit book: Book, id: PatternId?, pattern: Pattern) {
  if pattern.name.is_empty() { fail Refusal { reason: "Give the pattern a name." } }

  before = copy book.catalog
  if before.patterns.any((other, it) => other != id and is_same_name(it.name, pattern.name)) {
    fail Refusal { reason: "There's already a pattern called {pattern.name}." }
  }

  // Even a shawl needs a size, or a mistake in some sizes of a shared chart couldn't include it.
  sizes: List<Text> = if pattern.sizes.is_empty() { ["One size"] } else { pattern.sizes }
  number = id else before.next_pattern_id()
  book.catalog.patterns[number] = Pattern { ..pattern, sizes }
  relink_charts(edit book.catalog, before)
  for _, edit correction in book.corrections {
    correction = pattern_questions.raise(correction, number, before, book.catalog)
  }
}

pub fn remove_pattern(edit book: Book, id: PatternId) {
  claim changes_only_questions(old book, book, id)

  book.catalog.patterns.retain((other, _) => other != id)
  for _, edit correction in book.corrections { correction.unanswered.retain(other => other != id) }
}

// `fixes` are the corrections that were made in the new edition.
pub fn add_edition(edit book: Book, edition: Edition, fixes: [CorrectionId]) {
  // A corrected edition changes nothing for the copies that are already out, in any language.
  claim every number, was in old book.corrections {
    book.corrections.get(number) is some(now) and every earlier, _ in old book.catalog.editions {
      standing(book.catalog, now, earlier) == standing(old book.catalog, was, earlier)
    }
  }

  // The new edition is marked as right for the corrections that were named, and for no other.
  spec added = (old book).catalog.next_edition_id()
  claim if fails { identical(book, old book) }
  claim if succeeds {
    identical(book.catalog.editions.get(added), some(edition))
      and every number, was in old book.corrections {
        book.corrections[number].findings.get(added)
          == if fixes.has(number) { some(Finding.is_right) } else { was.findings.get(added) }
      }
  }

  claim changes_only(old book, book, added)
  claim identical(book.catalog.patterns, (old book).catalog.patterns)
  claim every number: CorrectionId {
    book.corrections.has(number) == (old book).corrections.has(number)
  }

  claim every other: EditionId {
    other == added
      or identical(book.catalog.editions.get(other), (old book).catalog.editions.get(other))
  }

  claim (old book).catalog.next_edition_id() returns _
  claim if succeeds { Int(book.catalog.next_edition_id()) == Int(added) + 1 }

  spec before = book
  id = book.catalog.next_edition_id()
  put_edition(edit book.catalog, id, edition)
  for at, fix in fixes {
    invariant changes_only(before, book, id)
    invariant every number, was in before.corrections {
      book.corrections[number].findings.get(id)
        == if fixes[..at].has(number) { some(Finding.is_right) } else { was.findings.get(id) }
    }

    if edit book.corrections.get(fix) is some(correction) { correction.findings[id] = :is_right }
  }

  prove every number, was in before.corrections {
    every earlier, _ in before.catalog.editions {
      standing(book.catalog, book.corrections[number], earlier)
        == standing(before.catalog, was, earlier)
    }
  } by {
    later_editions_change_nothing(
      (before.catalog, was),
      (book.catalog, book.corrections[number]),
      id,
      earlier,
    )
  }
}

pub fn change_edition(edit book: Book, id: EditionId, edition: Edition) {
  claim identical(book, Book { ..old book, catalog: book.catalog })
  claim identical(book.catalog.patterns, (old book).catalog.patterns)

  // It's saved as it was typed, and the others change only in their charts.
  claim if succeeds {
    differ_only_in_charts(edition, book.catalog.editions.get(id))
  }

  claim every other: EditionId {
    other == id
      or differ_only_in_charts(
        (old book).catalog.editions.get(other),
        book.catalog.editions.get(other),
      )
  }

  before = copy book.catalog
  if not before.editions.has(id) { fail Refusal { reason: "That edition has been removed." } }
  put_edition(edit book.catalog, id, edition)
  relink_charts(edit book.catalog, before)
}

pub fn remove_edition(edit book: Book, id: EditionId) {
  claim identical(book, Book {
    ..old book,
    catalog: book.catalog,
    corrections: book.corrections,
    outbox: book.outbox,
    products: book.products,
  })

  claim book.corrections.size == (old book).corrections.size
  claim every number, was in old book.corrections {
    book.corrections.get(number) is some(now)
      and identical(now, Correction { ..was, findings: now.findings, guessed: now.guessed })
      and differs_only_at(was, now, id)
  }

  claim identical(book.outbox.letters, (old book).outbox.letters)

  // A product that was linked to it is asked for again, and any other keeps its link.
  claim every name: Text {
    book.products.get(name) == match (old book).products.get(name) {
      some(link) if link.target == Target.edition(id) => some(Link { ..link, target: none })
      else => (old book).products.get(name)
    }
  }

  book.catalog.editions.retain((other, _) => other != id)
  book.outbox.slips.swap_remove(id)
  for _, edit correction in book.corrections {
    correction.findings.swap_remove(id)
    correction.guessed.retain(other => other != id)
  }

  for _, edit link in book.products {
    if link.target == Target.edition(id) { link.target = none }
  }
}

fn put_edition(edit catalog: Catalog, id: EditionId, edition: Edition) {
  if catalog.editions.any((other, it) => other != id and is_same_name(it.name(), edition.name())) {
    fail Refusal { reason: "There's already an edition called {edition.name()}." }
  }

  if not edition.patterns().all(pattern => catalog.patterns.has(pattern)) {
    fail Refusal { reason: "One of those patterns has been removed." }
  }

  if not edition.copies_only_before(id) {
    fail Refusal { reason: "An edition can only be copied from one that was recorded before it." }
  }

  // allow(slow-guard): One designer's editions are few.
  catalog.editions[id] = edition
}

// The designer often notes that a chart is shared only when she finds a mistake in it. So after a
// change, each edition gets the charts that its patterns now have. A source that she chose stays.
fn relink_charts(edit catalog: Catalog, before: Catalog) {
  claim identical(catalog.patterns, old catalog.patterns)
  claim every id: EditionId {
    differ_only_in_charts((old catalog).editions.get(id), catalog.editions.get(id))
  }

  spec typed = catalog
  for id in catalog.editions.keys().sorted() {
    invariant every other: EditionId {
      differ_only_in_charts(typed.editions.get(other), catalog.editions.get(other))
    }

    edition = copy catalog.edition(id)
    var pieces = edition.pieces.filter(piece => piece.part is :words(_))
    for name in catalog.charts_of(edition.patterns()) {
      invariant words_of(pieces) == words_of(edition.pieces)

      part = Part.chart(name)
      is_settled = match edition.source_of(part) {
        some(source) => catalog.prints(source, part)
        none => edition.prints(part) and before.printings(part).any(other => other < id)
      }

      source = if is_settled {
        edition.source_of(part)
      } else {
        likely_source(catalog, id, edition, part)
      }

      pieces.push(Piece { part, source })
    }

    // allow(slow-guard): One designer's editions are few.
    catalog.editions[id].pieces = pieces
  }
}

// Where edition `id` most likely got a part. A chart usually comes along with its pattern, and if
// two patterns bring it, the older is the likelier to have a mistake. Anything else comes from its
// latest printing at the time in the same language, or failing that in its first language.
pub fn likely_source(catalog: Catalog, id: EditionId, edition: Edition, part: Part) -> EditionId? {
  claim (result is none) == every other in catalog.printings(part) { other >= id }
  claim if result is some(source) { source < id and catalog.prints(source, part) }

  // Unless the designer named it, a source was out by then, or else is the oldest that there is.
  claim if result is some(source) and every piece in edition.pieces { piece.source != source } {
    published = catalog.editions[source].published
    published <= edition.published or every other in catalog.printings(part) {
      other >= id or published <= catalog.editions[other].published
    }
  }

  earlier = catalog.printings(part).filter(other => other < id)
  oldest = try earlier.min_by(other => catalog.edition(other).published)
  sources = catalog.patterns_with(part).filter_map(pattern => edition.source_of(:words(pattern)))
  brought = earlier.filter(other => sources.has(other))
  if brought.min_by(other => catalog.edition(other).published) is some(source) { return source }

  original = catalog.edition(oldest).language
  latest = try earlier.max_by(other => {
    it = catalog.edition(other)
    was_out = it.published <= edition.published
    (was_out, it.language == edition.language, it.language == original, it.published, other)
  })

  if catalog.edition(latest).published <= edition.published { latest } else { oldest }
}
