// Works out which corrections a copy goes by.
//
// A reversal changes a withdrawn correction back, and a replacement gives other words in its place.
// All three are about one instruction, and a knitter has to be left with one thing to knit. Each of
// these questions builds on those before it:
//
// 1. In the whole book, does a replacement come before a reversal? That's `outranks`.
// 2. In one edition, does it take the reversal's place? It `displaces` the reversal if it outranks
//    it, and also `covers` that edition.
// 3. How much of the reversal is left there? It may be `is_displaced_at_all`,
//    `is_displaced_in_size` or `is_wholly_displaced`. An edition `needs` any mistake of its own
//    that isn't wholly displaced.
// 4. Does that edition's reader have to be told which to keep to? That's `must_say_it_displaces`.
// 5. Could one buyer, with all that they own and have heard, still go by the wrong one? That's
//    `may_knit_by_reversal`.
//
// The file ends with the replacements that a follow-up names. copy_wording.stet chooses the words.
import ./book { Book }
import ./buyer { Buyer }
import ./catalog { Catalog, EditionId, PatternSize }
import ./correction { Correction, CorrectionId }
import ./trace { marked_at, text_standing }
import ./trace_claims { has_mistake, trace_is_exact }

// A reversal from an older book, or one that's typed by hand, is known by its wording.
pub fn noting_reversal(book: Book, id: CorrectionId, correction: Correction) -> Correction {
  claim identical(result, Correction { ..correction, reverses: result.reverses })

  if correction.reverses is not none or correction.replaces is not none { return correction }

  opposite = correction.wording.reversed()
  undone = book.corrections.filter(
    (other, it) => other < id
      and it.is_withdrawn()
      and it.part == correction.part
      and it.wording == opposite
  )
  Correction { ..correction, reverses: undone.keys().max() }
}

// Where a chain of reversals and replacements began. A backup's might go round in a circle.
pub fn first_of(book: Book, id: CorrectionId, most_steps: Int) -> CorrectionId {
  claim terminates
  decreases max(most_steps, 0)

  if most_steps <= 0 { return id }
  it = book.corrections.get(id) else return id
  earlier = (it.reverses else it.replaces) else return id
  first_of(book, earlier, most_steps - 1)
}

// Whether two corrections are about the same instruction.
pub fn are_linked(book: Book, one: CorrectionId, other: CorrectionId) -> Bool {
  most_steps = book.corrections.size
  book.corrections.get(one)?.part == book.corrections.get(other)?.part
    and first_of(book, one, most_steps) == first_of(book, other, most_steps)
}

// Whether a correction is about this size, among those that an edition prints.
fn is_about(catalog: Catalog, correction: Correction, size: PatternSize) -> Bool {
  correction.is_in(size) and match correction.part {
    :words(pattern) => size.pattern == pattern
    :chart(name) => catalog.patterns.get(size.pattern) is some(it) and it.charts.has(name)
  }
}

pub fn sizes_in(catalog: Catalog, correction: Correction, edition: EditionId) -> List<PatternSize> {
  printed = catalog.editions.get(edition) else return []
  printed.sizes.filter(size => is_about(catalog, correction, size))
}

pub fn share_a_size(
  catalog: Catalog,
  one: Correction,
  other: Correction,
  edition: EditionId,
) -> Bool {
  printed = catalog.editions.get(edition) else return false
  printed.sizes.any(size => is_about(catalog, one, size) and other.is_in(size))
}

// Whether `id` is a standing replacement for the instruction that `reversal` changes back. A
// reversal can be edited to replace something too, and then it outranks only the older ones.
pub fn outranks(book: Book, id: CorrectionId, reversal: CorrectionId) -> Bool {
  it = book.corrections.get(id) else return false
  it.replaces is not none
    and not it.is_withdrawn()
    and (it.reverses is none or id > reversal)
    and it.part == book.corrections.get(reversal)?.part
    and book.corrections.get(reversal)?.reverses is not none
    and are_linked(book, id, reversal)
}

// A replacement covers a copy that has its mistake, and one that has since been printed with its
// fix.
fn covers(
  catalog: Catalog,
  replacement: Correction,
  reversal: Correction,
  edition: EditionId,
) -> Bool {
  share_a_size(catalog, reversal, replacement, edition)
    and match text_standing(catalog, replacement, edition) {
      :clear => false
      :faulty => true
      else => replacement.wording.right == reversal.wording.wrong
        or marked_at(catalog, replacement, edition) > marked_at(catalog, reversal, edition)
    }
}

// Whether `id` takes the place of a standing reversal, in some sizes of this edition.
pub fn displaces(book: Book, id: CorrectionId, reversal: CorrectionId, edition: EditionId) -> Bool {
  it = book.corrections.get(id) else return false
  back = book.corrections.get(reversal) else return false
  back.reverses is not none
    and not back.is_withdrawn()
    and outranks(book, id, reversal)
    and covers(book.catalog, it, back, edition)
}

// Whether any replacement displaces it in this edition. Only a reversal can be displaced.
fn is_displaced_at_all(book: Book, id: CorrectionId, edition: EditionId) -> Bool {
  book.corrections.get(id)?.reverses is not none
    and book.corrections.any(
      (other, it) => it.replaces is not none and displaces(book, other, id, edition)
    )
}

// Whether a replacement has taken a correction's place in this size of this edition.
pub fn is_displaced_in_size(
  book: Book,
  id: CorrectionId,
  edition: EditionId,
  size: PatternSize,
) -> Bool {
  book.corrections.any(
    (other, it) => it.replaces is not none
      and it.is_in(size)
      and displaces(book, other, id, edition)
  )
}

// Whether it has lost every size, and so has nothing to tell this edition's readers.
pub fn is_wholly_displaced(book: Book, id: CorrectionId, edition: EditionId) -> Bool {
  correction = book.corrections.get(id) else return false
  printed = book.catalog.editions.get(edition) else return false
  is_displaced_at_all(book, id, edition)
    and printed.sizes.all(
      size => not is_about(book.catalog, correction, size)
        or is_displaced_in_size(book, id, edition, size)
    )
}

pub fn displaced_sizes(book: Book, id: CorrectionId, edition: EditionId) -> List<PatternSize> {
  correction = book.corrections.get(id) else return []
  if not is_displaced_at_all(book, id, edition) { return [] }
  sizes_in(book.catalog, correction, edition)
    .filter(size => is_displaced_in_size(book, id, edition, size))
}

// The sizes that a correction still has to give for this edition, if it has lost any.
pub fn sizes_left(book: Book, id: CorrectionId, edition: EditionId) -> List<PatternSize>? {
  claim is_wholly_displaced(book, id, edition) == (result is some(left) and left.is_empty())

  correction = try book.corrections.get(id)
  if not is_displaced_at_all(book, id, edition) { return none }
  sizes_in(book.catalog, correction, edition)
    .filter(size => not is_displaced_in_size(book, id, edition, size))
}

// Whether an edition has a correction's mistake, in a size where nothing has taken its place.
pub spec fn is_needed(book: Book, id: CorrectionId, edition: EditionId) -> Bool {
  correction = book.corrections.get(id) else return false
  has_mistake(book.catalog, correction, edition) and not is_wholly_displaced(book, id, edition)
}

pub fn needs(book: Book, id: CorrectionId, edition: EditionId) -> Bool {
  claim result == is_needed(book, id, edition)

  correction = book.corrections.get(id) else return false
  proof trace_is_exact(book.catalog, correction, edition)
  trace.is_faulty(book.catalog, correction, edition) and not is_wholly_displaced(book, id, edition)
}

// A copy that's faulty for a reversal doesn't count, if that's wholly displaced there.
pub fn has_copy_that_needs(book: Book, id: CorrectionId, buyer: Buyer) -> Bool {
  claim result == any bought in buyer.purchases { is_needed(book, id, bought.edition) }

  buyer.purchases.any(bought => needs(book, id, bought.edition))
}

// Whether `id` displaces the reversal in this edition, and a reader who has both has to be told so.
// That waits while the edition is to check. One that prints the fix for some sizes is just
// given the reversal for the rest.
pub fn must_say_it_displaces(
  book: Book,
  id: CorrectionId,
  reversal: CorrectionId,
  edition: EditionId,
) -> Bool {
  claim if result { book.catalog.editions.has(edition) }

  displaces(book, id, reversal, edition)
    and trace.is_faulty(book.catalog, book.corrections[reversal], edition)
    and match trace.standing(book.catalog, book.corrections[id], edition) {
      :faulty => true
      :fixed => is_wholly_displaced(book, reversal, edition)
      else => false
    }
}

// Whether a buyer has the reversal or is about to, and no slip of theirs sets it beside `id`.
pub fn may_knit_by_reversal(
  book: Book,
  buyer: Buyer,
  id: CorrectionId,
  reversal: CorrectionId,
) -> Bool {
  buyer.purchases.any(bought => must_say_it_displaces(book, id, reversal, bought.edition))
    and (buyer.was_given(reversal) or has_copy_that_needs(book, reversal, buyer))
    and not buyer.purchases.any(
      bought => bought.slip.has(id)
        and bought.slip.has(reversal)
        and needs(book, reversal, bought.edition)
    )
}

// The reversals whose place a correction takes, as far as this buyer has to know.
pub fn reversals_replaced(book: Book, buyer: Buyer, id: CorrectionId) -> List<CorrectionId> {
  claim every other: CorrectionId {
    result.has(other) == may_knit_by_reversal(book, buyer, id, other)
  }

  if book.corrections.get(id)?.replaces is none { return [] }
  book.corrections.keys().filter(
    other => book.corrections[other].reverses is not none
      and may_knit_by_reversal(book, buyer, id, other)
  )
}

// Whether `id` stands, replaces `earlier` or what that changed back, and has its mistake in one of
// these editions.
pub spec fn is_replacement(
  book: Book,
  id: CorrectionId,
  earlier: CorrectionId,
  owned: [EditionId],
) -> Bool {
  correction = book.corrections.get(id) else return false
  correction.withdrawal is none
    and (leads_to(book, correction.replaces, earlier, book.corrections.size)
      or (book.corrections.get(earlier)?.withdrawal is not none and outranks(book, id, earlier)))
    and any edition in owned { has_mistake(book.catalog, correction, edition) }
}

// Whether `earlier` is `first`, or what that replaced, and so on, in a chain of at most `length`.
spec fn leads_to(book: Book, first: CorrectionId?, earlier: CorrectionId, length: Int) -> Bool {
  if length <= 0 { return false }
  id = first else return false
  id == earlier or leads_to(book, book.corrections.get(id)?.replaces, earlier, length - 1)
}

// The corrections that a follow-up to `earlier` names, for the owner of these editions.
pub fn replacements(book: Book, earlier: CorrectionId, owned: [EditionId]) -> List<CorrectionId> {
  claim every id: CorrectionId { result.has(id) == is_replacement(book, id, earlier, owned) }

  is_withdrawn = book.corrections.get(earlier)?.withdrawal is not none
  book.corrections.keys().filter(id => {
    it = book.corrections[id]
    it.replaces is not none
      and not it.is_withdrawn()
      and (replaces(book, it, earlier) or (is_withdrawn and outranks(book, id, earlier)))
      and not trace.faulty_copies(book.catalog, it, owned).is_empty()
  })
}

// A chain can't be longer than the book, unless it goes round in a circle, as a backup's might.
fn replaces(book: Book, correction: Correction, earlier: CorrectionId) -> Bool {
  spec answer = leads_to(book, correction.replaces, earlier, book.corrections.size)
  claim result == answer

  var next = correction.replaces
  for step in 0..book.corrections.size {
    invariant answer == leads_to(book, next, earlier, book.corrections.size - step)

    id = next else return false
    if id == earlier { return true }
    next = book.corrections.get(id)?.replaces
  }

  false
}
