// A withdrawn correction, its reversal and its replacements are all about one instruction. This
// works out which of them a copy goes by, and which of their wordings it prints.
import ./book { Book }
import ./catalog { Catalog, EditionId, PatternSize }
import ./correction { Correction, CorrectionId, Wording }
import ./trace { text_standing }

// A reversal from an older book, or one that's typed by hand, is known by its wording.
pub fn noting_reversal(book: Book, id: CorrectionId, correction: Correction) -> Correction {
  claim identical(result, Correction { ..correction, reverses: result.reverses })

  if correction.reverses is not none or correction.replaces is not none { return correction }

  opposite = correction.wording.reversed()
  undone = book.corrections.filter(
    (other, it) => other < id
      and it.is_withdrawn()
      and it.part == correction.part
      and it.wording == opposite
  )
  Correction { ..correction, reverses: undone.keys().max() }
}

// Where a chain of reversals and replacements began. A backup's might go round in a circle.
fn first_of(book: Book, id: CorrectionId, most_steps: Int) -> CorrectionId {
  claim terminates
  decreases max(most_steps, 0)

  if most_steps <= 0 { return id }
  it = book.corrections.get(id) else return id
  earlier = (it.reverses else it.replaces) else return id
  first_of(book, earlier, most_steps - 1)
}

fn are_linked(book: Book, one: CorrectionId, other: CorrectionId) -> Bool {
  most_steps = book.corrections.size
  book.corrections.get(one)?.part == book.corrections.get(other)?.part
    and first_of(book, one, most_steps) == first_of(book, other, most_steps)
}

// Whether `id` is a standing replacement for the instruction that `reversal` changes back. A
// reversal can be edited to replace something too, and then it outranks only the older ones.
pub fn outranks(book: Book, id: CorrectionId, reversal: CorrectionId) -> Bool {
  it = book.corrections.get(id) else return false
  it.replaces is not none
    and not it.is_withdrawn()
    and (it.reverses is none or id > reversal)
    and it.part == book.corrections.get(reversal)?.part
    and book.corrections.get(reversal)?.reverses is not none
    and are_linked(book, id, reversal)
}

// Whether a correction is about this size, among those that an edition prints.
fn is_about(catalog: Catalog, correction: Correction, size: PatternSize) -> Bool {
  correction.is_in(size) and match correction.part {
    :words(pattern) => size.pattern == pattern
    :chart(name) => catalog.patterns.get(size.pattern) is some(it) and it.charts.has(name)
  }
}

fn sizes_in(catalog: Catalog, correction: Correction, edition: EditionId) -> List<PatternSize> {
  printed = catalog.editions.get(edition) else return []
  printed.sizes.filter(size => is_about(catalog, correction, size))
}

fn share_a_size(catalog: Catalog, one: Correction, other: Correction, edition: EditionId) -> Bool {
  printed = catalog.editions.get(edition) else return false
  printed.sizes.any(size => is_about(catalog, one, size) and other.is_in(size))
}

// The edition whose mark this one goes by. A copy has a higher id than its source, so of two marks
// on the way, the higher is about the later printing.
fn marked_at(catalog: Catalog, correction: Correction, id: EditionId) -> EditionId {
  claim terminates
  decreases max(Int(id), 0)

  if correction.finding_in(id) is not none { return id }
  marked_at(catalog, correction, catalog.source_of(id, correction.part) else return id)
}

// A replacement covers a copy that has its mistake, and one that has since been printed with its
// fix.
fn covers(
  catalog: Catalog,
  replacement: Correction,
  reversal: Correction,
  edition: EditionId,
) -> Bool {
  share_a_size(catalog, reversal, replacement, edition)
    and match text_standing(catalog, replacement, edition) {
      :clear => false
      :faulty => true
      else => replacement.wording.right == reversal.wording.wrong
        or marked_at(catalog, replacement, edition) > marked_at(catalog, reversal, edition)
    }
}

// Whether `id` takes the place of a standing reversal, in some sizes of this edition.
pub fn displaces(book: Book, id: CorrectionId, reversal: CorrectionId, edition: EditionId) -> Bool {
  it = book.corrections.get(id) else return false
  back = book.corrections.get(reversal) else return false
  back.reverses is not none
    and not back.is_withdrawn()
    and outranks(book, id, reversal)
    and covers(book.catalog, it, back, edition)
}

// Whether a replacement has taken a correction's place in this size of this edition.
fn has_lost(book: Book, id: CorrectionId, edition: EditionId, size: PatternSize) -> Bool {
  book.corrections.any(
    (other, it) => it.replaces is not none
      and it.is_in(size)
      and displaces(book, other, id, edition)
  )
}

pub fn displaced_sizes(book: Book, id: CorrectionId, edition: EditionId) -> List<PatternSize> {
  correction = book.corrections.get(id) else return []
  if not has_rival(book, id, edition) { return [] }
  sizes_in(book.catalog, correction, edition).filter(size => has_lost(book, id, edition, size))
}

fn has_rival(book: Book, id: CorrectionId, edition: EditionId) -> Bool {
  book.corrections.get(id)?.reverses is not none
    and book.corrections.any(
      (other, it) => it.replaces is not none and displaces(book, other, id, edition)
    )
}

// The sizes that a correction still has to give for this edition, if it has lost any.
pub fn sizes_left(book: Book, id: CorrectionId, edition: EditionId) -> List<PatternSize>? {
  claim is_displaced(book, id, edition) == (result is some(left) and left.is_empty())

  correction = try book.corrections.get(id)
  if not has_rival(book, id, edition) { return none }
  sizes_in(book.catalog, correction, edition).filter(size => not has_lost(book, id, edition, size))
}

// Whether it has lost them all, and so has nothing to tell this edition's readers.
pub fn is_displaced(book: Book, id: CorrectionId, edition: EditionId) -> Bool {
  correction = book.corrections.get(id) else return false
  printed = book.catalog.editions.get(edition) else return false
  has_rival(book, id, edition)
    and printed.sizes.all(
      size => not is_about(book.catalog, correction, size) or has_lost(book, id, edition, size)
    )
}

// Where a correction's replacement has its mistake, its reversal gives none of the same sizes.
pub proof fn reversal_gives_way(
  book: Book,
  id: CorrectionId,
  reversal: CorrectionId,
  edition: EditionId,
  size: PatternSize,
) {
  require book.corrections.has(id) and book.corrections.has(reversal)

  spec it = book.corrections[id]
  spec back = book.corrections[reversal]

  require it.replaces is not none
    and it.reverses is none
    and back.reverses == it.replaces
    and back.part == it.part
  require it.withdrawal is none and back.withdrawal is none
  require trace.is_faulty(book.catalog, it, edition) and it.is_in(size)
  require sizes_in(book.catalog, back, edition).has(size)

  claim sizes_left(book, reversal, edition) is some(left) and not left.has(size)

  prove displaces(book, id, reversal, edition)
  prove has_lost(book, reversal, edition, size)
}

// No size is left with nothing: one that a correction loses is given by a replacement that stands,
// or is already printed with that replacement's fix.
pub proof fn only_a_reversal_gives_way(
  book: Book,
  id: CorrectionId,
  edition: EditionId,
  size: PatternSize,
) {
  require displaced_sizes(book, id, edition).has(size)
  claim book.corrections[id].reverses is not none
  claim any other, it in book.corrections {
    other != id
      and it.replaces is not none
      and it.withdrawal is none
      and it.part == book.corrections[id].part
      and it.is_in(size)
      and text_standing(book.catalog, it, edition) != :clear
  }
}

// A correction as it reads for one copy, in all of its sizes but those left out. In a follow-up,
// `wrong` is what the reader is to keep to.
pub fn wording_for(
  book: Book,
  id: CorrectionId,
  edition: EditionId,
  is_follow_up: Bool,
  left_out: [PatternSize] = [],
) -> Wording {
  // It's in the copy's own language, where that's given. Only a replacement or a reversal can quote
  // anything but what was typed.
  spec correction = book.corrections[id]
  spec typed =
    correction.translations.get(book.catalog.editions[edition].language) else correction.wording
  claim result.place == typed.place and result.right == typed.right
  claim result.wrong == typed.wrong
    or correction.replaces is not none
    or correction.reverses is not none

  own = book.corrections[id].wording_in(book.catalog.edition(edition).language)
  words = if is_follow_up {
    restored_words(book, id, edition)
  } else {
    printed_words(book, id, edition, left_out)
  }

  Wording { ..own, wrong: words else own.wrong }
}

// What a copy says, if a withdrawn correction or a reversal has changed it.
fn printed_words(
  book: Book,
  id: CorrectionId,
  edition: EditionId,
  left_out: [PatternSize],
) -> Text? {
  (catalog, correction) = (book.catalog, book.corrections[id])
  if correction.replaces is none and correction.reverses is none { return none }

  language = catalog.edition(edition).language
  sizes = sizes_in(catalog, correction, edition).filter(size => not left_out.has(size))
  var latest: ((EditionId, CorrectionId), Text)? = none
  for other, it in book.corrections {
    if not are_linked(book, id, other) or not sizes.any(size => it.is_in(size)) { continue }

    // Withdrawing a correction, or changing it back, doesn't alter how it read.
    if it.reverses == id { continue }
    words = match text_standing(catalog, it, edition) {
      :faulty if it.reverses is not none => it.wording_in(language).wrong
      :fixed if other != id and (it.is_withdrawn() or it.reverses is not none) =>
        it.wording_in(language).right
      else => continue
    }

    when = (marked_at(catalog, it, edition), other)
    if not (latest is some((since, _)) and since > when) { latest = (when, words) }
  }

  latest.map(it => it.1)
}

// What a reversal gives for a copy, once the replacement that took its place is withdrawn.
fn restored_words(book: Book, id: CorrectionId, edition: EditionId) -> Text? {
  (catalog, correction) = (book.catalog, book.corrections[id])
  if correction.replaces is none { return none }

  reversal = try book.corrections.keys().last_where(other => {
    it = book.corrections[other]
    not it.is_withdrawn()
      and are_linked(book, id, other)
      and it.reverses is not none
      and trace.is_faulty(catalog, it, edition)
      and share_a_size(catalog, correction, it, edition)
  })

  book.corrections[reversal].wording_in(catalog.edition(edition).language).right
}

// Whether two books differ, as far as this file goes, only in the editions from `first` on.
pub spec fn agree_before(one: Book, other: Book, first: Int) -> Bool {
  identical(other.catalog.patterns, one.catalog.patterns)
    and (every id: EditionId {
      Int(id) >= first or identical(other.catalog.editions.get(id), one.catalog.editions.get(id))
    })
    and other.corrections.size == one.corrections.size
    and (every id: CorrectionId { other.corrections.has(id) == one.corrections.has(id) })
    and every id, was in one.corrections {
      now = other.corrections[id]
      identical(now, Correction { ..was, findings: now.findings }) and every edition: EditionId {
        Int(edition) >= first or now.findings.get(edition) == was.findings.get(edition)
      }
    }
}

proof fn links_agree(one: Book, other: Book, first: Int, id: CorrectionId, most_steps: Int) {
  require agree_before(one, other, first)
  claim first_of(other, id, most_steps) == first_of(one, id, most_steps)
  decreases max(most_steps, 0)

  if most_steps > 0
      and one.corrections.get(id) is some(it)
      and (it.reverses else it.replaces) is some(earlier) {
    links_agree(one, other, first, earlier, most_steps - 1)
  }
}

proof fn traces_agree(one: Book, other: Book, first: Int, id: CorrectionId, edition: EditionId) {
  require agree_before(one, other, first) and one.corrections.has(id) and Int(edition) < first

  spec was = one.corrections[id]
  spec now = other.corrections[id]
  claim text_standing(other.catalog, now, edition) == text_standing(one.catalog, was, edition)
  claim marked_at(other.catalog, now, edition) == marked_at(one.catalog, was, edition)

  decreases max(Int(edition), 0)

  if one.catalog.source_of(edition, was.part) is some(source) {
    traces_agree(one, other, first, id, source)
  }
}

proof fn displacing_agrees(
  one: Book,
  other: Book,
  first: Int,
  id: CorrectionId,
  reversal: CorrectionId,
  edition: EditionId,
) {
  require agree_before(one, other, first) and Int(edition) < first
  claim displaces(other, id, reversal, edition) == displaces(one, id, reversal, edition)

  if one.corrections.has(id) and one.corrections.has(reversal) {
    links_agree(one, other, first, id, one.corrections.size)
    links_agree(one, other, first, reversal, one.corrections.size)
    traces_agree(one, other, first, id, edition)
    traces_agree(one, other, first, reversal, edition)
  }
}

// Later editions make no difference to which corrections an earlier one goes by.
pub proof fn later_editions_displace_nothing(
  one: Book,
  other: Book,
  first: Int,
  reversal: CorrectionId,
  edition: EditionId,
) {
  require agree_before(one, other, first) and one.corrections.has(reversal) and Int(edition) < first
  claim every id: CorrectionId {
    displaces(other, id, reversal, edition) == displaces(one, id, reversal, edition)
  }

  claim is_displaced(other, reversal, edition) == is_displaced(one, reversal, edition)

  prove every id: CorrectionId {
    displaces(other, id, reversal, edition) == displaces(one, id, reversal, edition)
  } by {
    displacing_agrees(one, other, first, id, reversal, edition)
  }

  prove every size: PatternSize {
    has_lost(other, reversal, edition, size) == has_lost(one, reversal, edition, size)
  }
}
