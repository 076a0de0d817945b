// A title is all the editions with one name in one language. Reissue and an import both go by which
// of them is the latest.
import json { Json }
import time { Date }
import unicode
import ./catalog { Catalog, Edition, EditionId }

// Both are kept as keys, so that their capitals don't count.
pub data Title is Json { name: Text, language: Text }

pub fn title_of(edition: Edition) -> Title {
  Title { name: unicode.name_key(edition.title), language: unicode.name_key(edition.language) }
}

// Each title, with the first edition that was recorded under it.
pub fn titles(catalog: Catalog) -> Map<Title, EditionId> {
  var found = Map<Title, EditionId>()
  for id, edition in catalog.editions { _ = found.get_or_insert(title_of(edition), id) }
  found
}

// Of two editions, the later is the one published last, or on a tie the one recorded last. The spec
// functions spell that out for themselves, so that they check this.
pub fn recency(id: EditionId, edition: Edition) -> (Date, EditionId) { (edition.published, id) }

// Whether, of its title's editions, this was published last, or on a tie was recorded last.
pub spec fn is_latest_of_title(catalog: Catalog, id: EditionId) -> Bool {
  edition = catalog.editions.get(id) else return false
  every other, it in catalog.editions {
    title_of(it) != title_of(edition)
      or it.published < edition.published
      or (it.published == edition.published and other <= id)
  }
}

pub fn latest_editions(catalog: Catalog) -> Map<Title, EditionId> {
  claim every id: EditionId { result.values().has(id) == is_latest_of_title(catalog, id) }

  var latest = Map<Title, EditionId>()
  for id, edition in catalog.editions {
    invariant every title, it in latest {
      catalog.editions.has(it) and title_of(catalog.editions[it]) == title
    }

    invariant every other, it in catalog.editions {
      _rest.has(other)
        or (latest.get(title_of(it)) is some(found)
          and (it.published, other) <= (catalog.editions[found].published, found))
    }

    title = title_of(edition)
    if latest.get(title) is some(other)
        and recency(id, edition) < recency(other, catalog.edition(other)) {
      continue
    }

    latest[title] = id
  }

  latest
}
