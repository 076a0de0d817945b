// Gives a corrected edition to each title that's still being sold with a mistake.
import ./catalog { Catalog, EditionId }
import ./correction { Correction }
import ./product { Title, title_of }
import ./trace

// Each title's latest edition: the one published last, or on a tie the one recorded last.
fn latest_editions(catalog: Catalog) -> Map<Title, EditionId> {
  var latest = Map<Title, EditionId>()
  for id, edition in catalog.editions {
    title = title_of(edition)
    if latest.get(title) is some(other)
        and (edition.published, id) < (catalog.edition(other).published, other) {
      continue
    }

    latest[title] = id
  }

  latest
}

// The titles that can be reissued for a correction, each by its latest edition.
pub fn candidates(catalog: Catalog, correction: Correction) -> List<EditionId> {
  if correction.is_withdrawn() { return [] }

  latest_editions(catalog).values().filter(id => trace.is_faulty(catalog, correction, id))
}
