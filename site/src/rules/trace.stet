// Follows a mistake from the edition where it began into every edition that was copied from it.
import ./catalog { Catalog, EditionId }
import ./correction { Correction }
import ./trace_claims { has_mistake, trace_is_exact }

// How one edition stands with one mistake.
pub type Standing =
  | clear  // It never had the mistake, or doesn't print that part at all.
  | faulty
  | fixed
  | unchecked  // It's a translation of fixed text, and nobody has looked at the translation.
  // It's faulty, unless the sizes of a pattern that came later turn out to spare it.
  | sizes_unknown
  // Only a guess at where its chart came from would spare it, and its pattern is unanswered.
  | source_unknown
  | other_sizes  // It prints none of the sizes that are affected.

pub fn standing(catalog: Catalog, correction: Correction, id: EditionId) -> Standing {
  is_waiting = is_unanswered(catalog, correction, id)
    and rests_on_a_guess(catalog, correction, id)
    and text_standing(catalog, correction, id) != :faulty
  if is_waiting { :source_unknown } else { traced_standing(catalog, correction, id) }
}

// An edition's standing, if every source in the book is taken on trust.
pub fn traced_standing(catalog: Catalog, correction: Correction, id: EditionId) -> Standing {
  found = text_standing(catalog, correction, id)
  if found == :clear or prints_a_size(catalog, correction, id) { return found }

  if found == :faulty and is_unanswered(catalog, correction, id) {
    :sizes_unknown
  } else {
    :other_sizes
  }
}

fn is_unanswered(catalog: Catalog, correction: Correction, id: EditionId) -> Bool {
  correction.unanswered.any(pattern => catalog.prints(id, :words(pattern)))
}

// Whether an edition's trace comes to a guessed source before anything that the designer saw.
pub fn rests_on_a_guess(catalog: Catalog, correction: Correction, id: EditionId) -> Bool {
  claim terminates
  decreases max(Int(id), 0)

  if not catalog.prints(id, correction.part) or correction.finding_in(id) is not none {
    return false
  }

  correction.guessed.has(id)
    or (catalog.source_of(id, correction.part) is some(source)
      and rests_on_a_guess(catalog, correction, source))
}

pub fn editions_that_are(
  catalog: Catalog,
  correction: Correction,
  wanted: Standing,
) -> List<EditionId> {
  claim every id: EditionId {
    result.has(id)
      == (catalog.prints(id, correction.part) and standing(catalog, correction, id) == wanted)
  }

  catalog.printings(correction.part).filter(id => standing(catalog, correction, id) == wanted)
}

pub fn is_faulty(catalog: Catalog, correction: Correction, id: EditionId) -> Bool {
  standing(catalog, correction, id) == :faulty
}

// Those of these editions that are "Faulty", in the order given. This goes by the trace alone, so
// it keeps one where a reversal has been displaced. To leave that out, use replacing.needs.
pub fn faulty_among(
  catalog: Catalog,
  correction: Correction,
  editions: [EditionId],
) -> List<EditionId> {
  claim every id: EditionId {
    result.has(id) == (editions.has(id) and has_mistake(catalog, correction, id))
  }

  prove every id: EditionId {
    is_faulty(catalog, correction, id) == has_mistake(catalog, correction, id)
  } by {
    trace_is_exact(catalog, correction, id)
  }

  editions.filter(id => is_faulty(catalog, correction, id))
}

pub fn faulty_editions(catalog: Catalog, correction: Correction) -> List<EditionId> {
  claim every id: EditionId { result.has(id) == has_mistake(catalog, correction, id) }

  faulty_among(catalog, correction, catalog.printings(correction.part))
}

// A reader's faulty editions, once each and in the catalog's order.
pub fn faulty_copies(
  catalog: Catalog,
  correction: Correction,
  owned: [EditionId],
) -> List<EditionId> {
  claim every id: EditionId {
    result.has(id) == (owned.has(id) and has_mistake(catalog, correction, id))
  }

  faulty_among(catalog, correction, catalog.editions.keys().filter(id => owned.has(id)))
}

// An edition's standing, whichever sizes it prints. So a mistake still passes through an edition
// that left its size out, to a later one that puts that size back.
pub fn text_standing(catalog: Catalog, correction: Correction, id: EditionId) -> Standing {
  claim terminates
  claim result is :clear | :faulty | :fixed | :unchecked
  decreases max(Int(id), 0)

  if not catalog.prints(id, correction.part) { return :clear }

  inherited: Standing = match catalog.source_of(id, correction.part) {
    none => :clear
    some(source) =>
      passed_on(text_standing(catalog, correction, source), catalog.share_language(source, id))
  }

  match correction.finding_in(id) {
    none => inherited
    some(:has_mistake) => :faulty
    some(:is_right) => if inherited == :clear { :clear } else { :fixed }
  }
}

// The edition whose mark this one goes by. A copy has a higher id than its source, so of two marks
// on the way, the higher is about the later printing.
pub fn marked_at(catalog: Catalog, correction: Correction, id: EditionId) -> EditionId {
  claim terminates
  decreases max(Int(id), 0)

  if correction.finding_in(id) is not none { return id }
  marked_at(catalog, correction, catalog.source_of(id, correction.part) else return id)
}

// A mistake crosses into another language, but a fix doesn't.
fn passed_on(source: Standing, is_same_language: Bool) -> Standing {
  if source == :fixed and not is_same_language { :unchecked } else { source }
}

fn prints_a_size(catalog: Catalog, correction: Correction, id: EditionId) -> Bool {
  edition = catalog.editions.get(id) else return false
  correction.sizes.is_empty() or correction.sizes.any(size => edition.sizes.has(size))
}
