// What replacing.stet promises. Each of these is proved for every book.
import ./book { Book }
import ./catalog { EditionId, PatternSize }
import ./correction { Correction, CorrectionId }
import ./replacing {
  displaced_sizes, displaces, first_of, is_displaced_in_size, is_wholly_displaced, sizes_in,
  sizes_left,
}
import ./trace { marked_at, text_standing }

// Where a correction's replacement has its mistake, its reversal gives none of the same sizes.
pub proof fn reversal_gives_way(
  book: Book,
  id: CorrectionId,
  reversal: CorrectionId,
  edition: EditionId,
  size: PatternSize,
) {
  require book.corrections.has(id) and book.corrections.has(reversal)

  spec it = book.corrections[id]
  spec back = book.corrections[reversal]

  require it.replaces is not none
    and it.reverses is none
    and back.reverses == it.replaces
    and back.part == it.part
  require it.withdrawal is none and back.withdrawal is none
  require trace.is_faulty(book.catalog, it, edition) and it.is_in(size)
  require sizes_in(book.catalog, back, edition).has(size)

  claim sizes_left(book, reversal, edition) is some(left) and not left.has(size)

  prove displaces(book, id, reversal, edition)
  prove is_displaced_in_size(book, reversal, edition, size)
}

// No size is left with nothing: one that a correction loses is given by a replacement that stands,
// or is already printed with that replacement's fix.
pub proof fn only_a_reversal_gives_way(
  book: Book,
  id: CorrectionId,
  edition: EditionId,
  size: PatternSize,
) {
  require displaced_sizes(book, id, edition).has(size)
  claim book.corrections[id].reverses is not none
  claim any other, it in book.corrections {
    other != id
      and it.replaces is not none
      and it.withdrawal is none
      and it.part == book.corrections[id].part
      and it.is_in(size)
      and text_standing(book.catalog, it, edition) != :clear
  }
}

// Whether two books differ, as far as replacing.stet goes, only in the editions from `first` on.
pub spec fn agree_before(one: Book, other: Book, first: Int) -> Bool {
  identical(other.catalog.patterns, one.catalog.patterns)
    and (every id: EditionId {
      Int(id) >= first or identical(other.catalog.editions.get(id), one.catalog.editions.get(id))
    })
    and other.corrections.size == one.corrections.size
    and (every id: CorrectionId { other.corrections.has(id) == one.corrections.has(id) })
    and every id, was in one.corrections {
      now = other.corrections[id]
      identical(now, Correction { ..was, findings: now.findings }) and every edition: EditionId {
        Int(edition) >= first or now.findings.get(edition) == was.findings.get(edition)
      }
    }
}

proof fn links_agree(one: Book, other: Book, first: Int, id: CorrectionId, most_steps: Int) {
  require agree_before(one, other, first)
  claim first_of(other, id, most_steps) == first_of(one, id, most_steps)
  decreases max(most_steps, 0)

  if most_steps > 0
      and one.corrections.get(id) is some(it)
      and (it.reverses else it.replaces) is some(earlier) {
    links_agree(one, other, first, earlier, most_steps - 1)
  }
}

proof fn traces_agree(one: Book, other: Book, first: Int, id: CorrectionId, edition: EditionId) {
  require agree_before(one, other, first) and one.corrections.has(id) and Int(edition) < first

  spec was = one.corrections[id]
  spec now = other.corrections[id]
  claim text_standing(other.catalog, now, edition) == text_standing(one.catalog, was, edition)
  claim marked_at(other.catalog, now, edition) == marked_at(one.catalog, was, edition)

  decreases max(Int(edition), 0)

  if one.catalog.source_of(edition, was.part) is some(source) {
    traces_agree(one, other, first, id, source)
  }
}

proof fn displacing_agrees(
  one: Book,
  other: Book,
  first: Int,
  id: CorrectionId,
  reversal: CorrectionId,
  edition: EditionId,
) {
  require agree_before(one, other, first) and Int(edition) < first
  claim displaces(other, id, reversal, edition) == displaces(one, id, reversal, edition)

  if one.corrections.has(id) and one.corrections.has(reversal) {
    links_agree(one, other, first, id, one.corrections.size)
    links_agree(one, other, first, reversal, one.corrections.size)
    traces_agree(one, other, first, id, edition)
    traces_agree(one, other, first, reversal, edition)
  }
}

// Later editions make no difference to which corrections an earlier one goes by.
pub proof fn later_editions_displace_nothing(
  one: Book,
  other: Book,
  first: Int,
  reversal: CorrectionId,
  edition: EditionId,
) {
  require agree_before(one, other, first) and one.corrections.has(reversal) and Int(edition) < first
  claim every id: CorrectionId {
    displaces(other, id, reversal, edition) == displaces(one, id, reversal, edition)
  }

  claim is_wholly_displaced(other, reversal, edition) == is_wholly_displaced(one, reversal, edition)

  prove every id: CorrectionId {
    displaces(other, id, reversal, edition) == displaces(one, id, reversal, edition)
  } by {
    displacing_agrees(one, other, first, id, reversal, edition)
  }

  prove every size: PatternSize {
    is_displaced_in_size(other, reversal, edition, size)
      == is_displaced_in_size(one, reversal, edition, size)
  }
}
