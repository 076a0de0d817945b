// Gives a corrected edition to each title that's still being sold with a mistake.
import time { Date }
import unicode
import ./book { Book, Refusal }
import ./catalog { Catalog, Edition, EditionId, Piece }
import ./correction { Correction, CorrectionId }
import ./publishing
import ./reissuing_claims {
  adds_editions, has_successor, reissue_fixes_just_one, fixes_just, follows, is_allowed, is_listed,
  keeps_standings, keeps_what_is_owed, only_marks, same_standings_owe_the_same,
}
import ./replacing_claims
import ./title { is_latest_of_title, latest_editions, title_of }
import ./trace

// The titles that can be reissued for a correction, each by its latest edition.
pub fn candidates(catalog: Catalog, correction: Correction) -> List<EditionId> {
  claim every id: EditionId { result.has(id) == is_listed(catalog, correction, id) }

  if correction.is_withdrawn() { return [] }
  trace.faulty_among(catalog, correction, latest_editions(catalog).values())
}

// `ticked` has the latest edition of each title that's to be reissued.
pub data Reissue { label: Text = "", published: Date, ticked: List<EditionId> }

// The form as it opens.
pub fn Reissue.offered(catalog: Catalog, correction: Correction, today: Date) -> Reissue {
  // Saving it untouched fixes every title in the mistake's own language, and none in another.
  claim every id: EditionId {
    result.ticked.has(id)
      == (is_listed(catalog, correction, id)
        and catalog.editions[id].language == catalog.editions.get(correction.origin)?.language)
  }

  ticked =
    candidates(catalog, correction).filter(id => catalog.share_language(correction.origin, id))
  Reissue { published: today, ticked }
}

fn Reissue.successor(self, id: EditionId, latest: Edition) -> Edition {
  Edition {
    ..latest,
    label: unicode.trim(@label),
    published: @published,
    pieces: latest.pieces.map(piece => Piece { part: piece.part, source: id }),
  }
}

pub fn Reissue.save(self, edit book: Book, number: CorrectionId) {
  spec before = old book
  spec first = Int(before.catalog.next_edition_id())

  // All of the ticked titles get their edition, or none does.
  claim if fails { identical(book, before) }
  claim if succeeds {
    adds_editions(self, before.catalog, book.catalog, first, @ticked.size)
  }

  claim if succeeds { only_marks(before, book, number, first, @ticked.size) }
  claim keeps_standings(before, book) and keeps_what_is_owed(before, book)
  claim if succeeds { is_allowed(self, before, number) }

  claim if succeeds {
    every id: EditionId {
      if first <= Int(id) < first + @ticked.size {
        fixes_just(before, book, number, @ticked[Int(id) - first], id)
      }
    }
  }

  // No ticked title goes on being sold with the mistake, whatever its editions' dates and order.
  claim if succeeds {
    every id, edition in book.catalog.editions {
      if is_latest_of_title(book.catalog, id)
          and any it in @ticked { title_of(before.catalog.editions[it]) == title_of(edition) } {
        Int(id) >= first
      }
    }
  }

  @verify(book, number)
  var reissued = copy book
  for at, id in @ticked {
    invariant Int(reissued.catalog.next_edition_id()) == first + at
    invariant adds_editions(self, book.catalog, reissued.catalog, first, at)
    invariant only_marks(book, reissued, number, first, at)
    invariant keeps_standings(book, reissued)
    invariant if at == 0 {
      identical(reissued, book)
    } else {
      book.catalog.next_edition_id() returns _
    }

    invariant every it in @ticked[..at] {
      has_successor(reissued.catalog, first, book.catalog.editions[it])
    }

    edition = @successor(id, book.catalog.edition(id))
    publishing.add_edition(edit reissued, edition, [number])
    prove follows(self, id, book.catalog.editions[id], edition)
  }

  prove replacing_claims.agree_before(book, reissued, first)
  proof same_standings_owe_the_same(book, reissued, first)
  prove every id: EditionId {
    if first <= Int(id) < first + @ticked.size {
      fixes_just(book, reissued, number, @ticked[Int(id) - first], id)
    }
  } by {
    if first <= Int(id) < first + @ticked.size {
      reissue_fixes_just_one(self, book, reissued, number, first, id)
    }
  }

  book = reissued
}

// A name that's already in the book is refused as its edition is added.
fn Reissue.verify(self, book: Book, number: CorrectionId) {
  claim if succeeds { is_allowed(self, book, number) }

  if unicode.trim(@label).is_empty() { fail Refusal { reason: "Say which edition it is." } }
  if @ticked.is_empty() { fail Refusal { reason: "Tick at least one title." } }

  listed = candidates(book.catalog, book.existing_correction(number))
  if not @ticked.all(id => listed.has(id)) {
    fail Refusal { reason: "One of those titles no longer needs reissuing." }
  }

  var names = Set<Text>()
  for id in @ticked {
    latest = book.catalog.edition(id)
    if @published < latest.published {
      fail Refusal { reason: "That date is before {latest.name()} was published." }
    }

    // A translation may have its original's title, but no two editions may have one name.
    name = @successor(id, latest).name()
    if not names.add(unicode.name_key(name)) {
      fail Refusal {
        reason: "Two editions would be called {name}. Untick one, and reissue it afterward under another name.",
      }
    }
  }
}
