// What a trace promises. Each of these is proved for every catalog and every correction.
import ./catalog { Catalog, Edition, EditionId, Part }
import ./correction { Correction }
import ./trace { standing, text_standing }

// Whether `id` was copied, in any number of steps, from an edition where the mistake was seen, with
// no edition on the way that was seen to be right.
pub spec fn inherits(catalog: Catalog, correction: Correction, id: EditionId) -> Bool {
  decreases max(Int(id), 0)

  edition = catalog.editions.get(id) else return false
  piece = edition.pieces.first_where(piece => piece.part == correction.part) else return false
  if id == correction.origin or correction.findings.get(id) == :has_mistake { return true }
  if correction.findings.get(id) == :is_right { return false }
  source = piece.source else return false
  inherits(catalog, correction, source)
}

// Whether the mistake is really on the edition's pages.
pub spec fn has_mistake(catalog: Catalog, correction: Correction, id: EditionId) -> Bool {
  edition = catalog.editions.get(id) else return false
  inherits(catalog, correction, id)
    and (correction.sizes.is_empty() or any size in edition.sizes { correction.sizes.has(size) })
}

// The trace reaches every edition that inherited the mistake, and no other.
pub proof fn trace_is_exact(catalog: Catalog, correction: Correction, id: EditionId) {
  claim (text_standing(catalog, correction, id) == :faulty) == inherits(catalog, correction, id)
  claim (standing(catalog, correction, id) == :faulty) == has_mistake(catalog, correction, id)
  decreases max(Int(id), 0)

  if catalog.source_of(id, correction.part) is some(source) {
    trace_is_exact(catalog, correction, source)
  }
}

// An edition counts as fixed only if one in its own language was seen to be right.
pub proof fn fix_is_in_own_language(catalog: Catalog, correction: Correction, id: EditionId) {
  claim if text_standing(catalog, correction, id) == :fixed {
    any other, finding in correction.findings {
      finding == :is_right
        and catalog.editions.get(other)?.language == catalog.editions.get(id)?.language
    }
  }

  decreases max(Int(id), 0)

  if catalog.source_of(id, correction.part) is some(source) {
    fix_is_in_own_language(catalog, correction, source)
  }
}

// Marking one edition as right never makes an edition in another language fixed, or clear.
pub proof fn fix_stops_at_translation(
  catalog: Catalog,
  before: Correction,
  after: Correction,
  marked: EditionId,
  id: EditionId,
) {
  require after.part == before.part and after.origin == before.origin
  require after.findings.get(marked) == :is_right and not before.findings.has(marked)
  require every other: EditionId {
    other == marked or after.findings.get(other) == before.findings.get(other)
  }

  spec was = text_standing(catalog, before, id)
  spec now = text_standing(catalog, after, id)
  claim (now == :clear) == (was == :clear)
  claim if now == :fixed and was != :fixed { catalog.share_language(marked, id) }

  decreases max(Int(id), 0)

  if catalog.source_of(id, before.part) is some(source) {
    fix_stops_at_translation(catalog, before, after, marked, source)
  }
}
