// Gives a corrected edition to each title that's still being sold with a mistake.
import time { Date }
import unicode
import ./book { Book, Refusal }
import ./catalog { Catalog, Edition, EditionId, Piece }
import ./correction { Correction, CorrectionId }
import ./product { Title, title_of }
import ./publishing
import ./trace

// Each title's latest edition: the one published last, or on a tie the one recorded last.
fn latest_editions(catalog: Catalog) -> Map<Title, EditionId> {
  var latest = Map<Title, EditionId>()
  for id, edition in catalog.editions {
    title = title_of(edition)
    if latest.get(title) is some(other)
        and (edition.published, id) < (catalog.edition(other).published, other) {
      continue
    }

    latest[title] = id
  }

  latest
}

// The titles that can be reissued for a correction, each by its latest edition.
pub fn candidates(catalog: Catalog, correction: Correction) -> List<EditionId> {
  if correction.is_withdrawn() { return [] }

  latest_editions(catalog).values().filter(id => trace.is_faulty(catalog, correction, id))
}

// `ticked` has the latest edition of each title that's to be reissued.
pub data Reissue { label: Text = "", published: Date, ticked: List<EditionId> }

fn Reissue.successor(self, id: EditionId, latest: Edition) -> Edition {
  Edition {
    ..latest,
    label: unicode.trim(@label),
    published: @published,
    pieces: latest.pieces.map(piece => Piece { part: piece.part, source: id }),
  }
}

// Adds all of the editions, or none.
pub fn Reissue.save(self, edit book: Book, number: CorrectionId) {
  @verify(book, number)
  var reissued = copy book
  for id in @ticked {
    publishing.add_edition(edit reissued, @successor(id, book.catalog.edition(id)), [number])
  }

  book = reissued
}

// A name that's already in the book is refused as its edition is added.
fn Reissue.verify(self, book: Book, number: CorrectionId) {
  if unicode.trim(@label).is_empty() { fail Refusal { reason: "Say which edition it is." } }
  if @ticked.is_empty() { fail Refusal { reason: "Tick at least one title." } }

  correction = book.corrections.get(number)
    else fail Refusal { reason: "No. {number} has been removed." }

  listed = candidates(book.catalog, correction)
  if not @ticked.all(id => listed.has(id)) {
    fail Refusal { reason: "One of those titles no longer needs reissuing." }
  }

  var names = Set<Text>()
  for id in @ticked {
    latest = book.catalog.edition(id)
    if @published < latest.published {
      fail Refusal { reason: "That date is before {latest.name()} was published." }
    }

    // A translation may have its original's title, but no two editions may have one name.
    name = @successor(id, latest).name()
    if not names.add(unicode.name_key(name)) {
      fail Refusal {
        reason: "Two editions would be called {name}. Untick one, and reissue it afterward under another name.",
      }
    }
  }
}
