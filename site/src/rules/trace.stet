// Follows a mistake from the edition where it began into every edition that was copied from it.
import ./catalog { Catalog, EditionId }
import ./correction { Correction }

// How one edition stands with one mistake.
pub type Standing =
  | clear  // It never had the mistake, or doesn't print that part at all.
  | faulty
  | fixed
  | unchecked  // It's a translation of fixed text, and nobody has looked at the translation.
  // It's faulty, unless the sizes of a pattern that came later turn out to spare it.
  | sizes_unknown
  | other_sizes  // It prints none of the sizes that are affected.

pub fn standing(catalog: Catalog, correction: Correction, id: EditionId) -> Standing {
  found = text_standing(catalog, correction, id)
  if found == :clear or prints_a_size(catalog, correction, id) { return found }

  is_open = correction.unanswered.any(pattern => catalog.prints(id, :words(pattern)))
  if found == :faulty and is_open { :sizes_unknown } else { :other_sizes }
}

pub fn editions_that_are(
  catalog: Catalog,
  correction: Correction,
  wanted: Standing,
) -> List<EditionId> {
  claim every id: EditionId {
    result.has(id)
      == (catalog.prints(id, correction.part) and standing(catalog, correction, id) == wanted)
  }

  catalog.printings(correction.part).filter(id => standing(catalog, correction, id) == wanted)
}

pub fn is_faulty(catalog: Catalog, correction: Correction, id: EditionId) -> Bool {
  standing(catalog, correction, id) == :faulty
}

// An edition's standing, whichever sizes it prints. So a mistake still passes through an edition
// that left its size out, to a later one that puts that size back.
pub fn text_standing(catalog: Catalog, correction: Correction, id: EditionId) -> Standing {
  claim terminates
  claim result != :other_sizes and result != :sizes_unknown
  decreases max(Int(id), 0)

  if not catalog.prints(id, correction.part) { return :clear }

  inherited: Standing = match catalog.source_of(id, correction.part) {
    none => :clear
    some(source) =>
      passed_on(text_standing(catalog, correction, source), catalog.share_language(source, id))
  }

  match correction.finding_in(id) {
    none => inherited
    some(:has_mistake) => :faulty
    some(:is_right) => if inherited == :clear { :clear } else { :fixed }
  }
}

// A mistake crosses into another language, but a fix doesn't.
fn passed_on(source: Standing, is_same_language: Bool) -> Standing {
  if source == :fixed and not is_same_language { :unchecked } else { source }
}

fn prints_a_size(catalog: Catalog, correction: Correction, id: EditionId) -> Bool {
  edition = catalog.editions.get(id) else return false
  correction.sizes.is_empty() or correction.sizes.any(size => edition.sizes.has(size))
}
