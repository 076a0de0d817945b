// Finds the editions that a change to the catalog would take out of a correction's trace.
import ./book { Book }
import ./catalog { EditionId }
import ./correction { CorrectionId }
import ./trace { Standing, standing }

pub data Spared { correction: CorrectionId, edition: EditionId }

// Whether an edition was "Faulty" and no longer is, or was "To check" and is now neither.
pub spec fn is_spared(before: Book, after: Book, it: Spared) -> Bool {
  was = before.corrections.get(it.correction) else return false
  now = after.corrections.get(it.correction) else return false
  was.withdrawal is none and match standing(before.catalog, was, it.edition) {
    :faulty => standing(after.catalog, now, it.edition) != :faulty
    :unchecked | :sizes_unknown | :source_unknown =>
      standing(after.catalog, now, it.edition) is :clear | :fixed | :other_sizes
    :clear | :fixed | :other_sizes => false
  }
}

table concern(found: Standing) -> Int {
  :faulty                                         => 2
  :unchecked or :sizes_unknown or :source_unknown => 1
  :clear or :fixed or :other_sizes                => 0
}

pub fn between(before: Book, after: Book) -> List<Spared> {
  claim every it: Spared { result.has(it) == is_spared(before, after, it) }

  var found = List<Spared>()
  for id, was in before.corrections {
    invariant every it: Spared {
      found.has(it) == (is_spared(before, after, it) and not _rest.has(it.correction))
    }

    now = after.corrections.get(id) else continue
    if was.is_withdrawn() { continue }
    editions = before.catalog.printings(was.part).filter(edition => {
      concern(standing(after.catalog, now, edition))
        < concern(standing(before.catalog, was, edition))
    })

    prove every edition: EditionId {
      editions.has(edition) == is_spared(before, after, Spared { correction: id, edition })
    }

    found += editions.map(edition => Spared { correction: id, edition })
  }

  found
}
