// Works out how a correction reads for one copy. If a withdrawn correction or a reversal has been
// printed there, the copy doesn't say what the designer typed under "It says".
import ./book { Book }
import ./catalog { EditionId, PatternSize }
import ./correction { CorrectionId, Wording }
import ./replacing { are_linked, share_a_size, sizes_in }
import ./trace { marked_at, text_standing }

// A correction as it reads for one copy, in all of its sizes but those left out. In a follow-up,
// `wrong` is what the reader is to keep to.
pub fn wording_for(
  book: Book,
  id: CorrectionId,
  edition: EditionId,
  is_follow_up: Bool,
  left_out: [PatternSize] = [],
) -> Wording {
  // It's in the copy's own language, where that's given. Only a replacement or a reversal can quote
  // anything but what was typed.
  spec correction = book.corrections[id]
  spec typed =
    correction.translations.get(book.catalog.editions[edition].language) else correction.wording
  claim result.place == typed.place and result.right == typed.right
  claim result.wrong == typed.wrong
    or correction.replaces is not none
    or correction.reverses is not none

  own = book.corrections[id].wording_in(book.catalog.edition(edition).language)
  words = if is_follow_up {
    restored_words(book, id, edition)
  } else {
    printed_words(book, id, edition, left_out)
  }

  Wording { ..own, wrong: words else own.wrong }
}

// Words that a copy is known to have had, going by one correction and the mark on one edition.
data Sighting { marked: EditionId, correction: CorrectionId, words: Text }

// What a copy says, if a withdrawn correction or a reversal has changed it. The last change is the
// one that was marked in the latest edition, or on a tie the one that was recorded last.
fn printed_words(
  book: Book,
  id: CorrectionId,
  edition: EditionId,
  left_out: [PatternSize],
) -> Text? {
  (catalog, correction) = (book.catalog, book.corrections[id])
  if correction.replaces is none and correction.reverses is none { return none }

  language = catalog.edition(edition).language
  sizes = sizes_in(catalog, correction, edition).filter(size => not left_out.has(size))
  var latest: Sighting? = none
  for other, it in book.corrections {
    if not are_linked(book, id, other) or not sizes.any(size => it.is_in(size)) { continue }

    // Withdrawing a correction, or changing it back, doesn't alter how it read.
    if it.reverses == id { continue }
    words = match text_standing(catalog, it, edition) {
      :faulty if it.reverses is not none => it.wording_in(language).wrong
      :fixed if other != id and (it.is_withdrawn() or it.reverses is not none) =>
        it.wording_in(language).right
      else => continue
    }

    marked = marked_at(catalog, it, edition)
    if latest is some(seen) and (seen.marked, seen.correction) > (marked, other) { continue }
    latest = Sighting { marked, correction: other, words }
  }

  latest?.words
}

// What a reversal gives for a copy, once the replacement that took its place is withdrawn.
fn restored_words(book: Book, id: CorrectionId, edition: EditionId) -> Text? {
  (catalog, correction) = (book.catalog, book.corrections[id])
  if correction.replaces is none { return none }

  reversal = try book.corrections.keys().last_where(other => {
    it = book.corrections[other]
    not it.is_withdrawn()
      and are_linked(book, id, other)
      and it.reverses is not none
      and trace.is_faulty(catalog, it, edition)
      and share_a_size(catalog, correction, it, edition)
  })

  book.corrections[reversal].wording_in(catalog.edition(edition).language).right
}
