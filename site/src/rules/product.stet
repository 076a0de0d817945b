// What each of a shop's products is, and which edition it was on a given day.
import json { Json }
import time { Date }
import ./buyer { Format }
import ./catalog { Catalog, EditionId }
import ./title { Title, recency, title_of, titles }

pub type Target = title(Title) | edition(EditionId) | not_a_pattern
pub Target is Json

// With no target, the designer is asked for one.
pub data Link is Json { target: Target? = none, format: Format = :download }

// Whether a product may have been this edition.
pub spec fn is_covered(catalog: Catalog, target: Target, id: EditionId) -> Bool {
  edition = catalog.editions.get(id) else return false
  target == :edition(id) or target == :title(title_of(edition))
}

pub fn covered(catalog: Catalog, target: Target) -> List<EditionId> {
  claim every id: EditionId { result.has(id) == is_covered(catalog, target, id) }

  catalog.editions.keys().filter(id => match target {
    :title(title) => title_of(catalog.editions[id]) == title
    :edition(only) => id == only
    :not_a_pattern => false
  })
}

// The link that a product has, given the one that was chosen or remembered. `name` is its key.
pub fn link_for(catalog: Catalog, name: Str, known: Link?) -> Link {
  // A link stays as it is while it leads somewhere, and is never swapped for a guess.
  claim if known is some(link) {
    result.format == link.format
      and result.target == if has_gone(catalog, link) { none } else { link.target }
  }

  if known is some(link) {
    return if has_gone(catalog, link) { Link { ..link, target: none } } else { link }
  }

  [only] = titles(catalog).keys().filter(title => title.name == name) else return Link {}
  Link { target: Target.title(only) }
}

fn has_gone(catalog: Catalog, link: Link) -> Bool {
  link.target is some(target) and target != :not_a_pattern and covered(catalog, target).is_empty()
}

// Whether, of these editions, `id` was the one on sale all that day: it was out, and any other that
// was out had given way to it before the day began. Of two that came out together, the one that was
// recorded last is the later.
pub spec fn is_current(catalog: Catalog, editions: [EditionId], id: EditionId, date: Date) -> Bool {
  published = catalog.editions[id].published
  editions.has(id) and published <= date and every other in editions {
    other == id
      or catalog.editions[other].published > date
      or ((catalog.editions[other].published, other) < (published, id) and published < date)
  }
}

// This is none before the first edition, and on the day that a later one came out.
pub fn current(catalog: Catalog, editions: [EditionId], date: Date) -> EditionId? {
  proved require every id in editions { catalog.editions.has(id) }
  claim every id in editions { (result == id) == is_current(catalog, editions, id, date) }
  claim if result is some(id) { editions.has(id) }

  var latest: EditionId? = none
  for at, id in editions {
    invariant if latest is some(it) { editions.has(it) and catalog.editions[it].published <= date }
    invariant every other in editions[..at] {
      published = catalog.editions[other].published
      published > date
        or (latest is some(it) and (published, other) <= (catalog.editions[it].published, it))
    }

    edition = catalog.edition(id)
    if edition.published > date
        or (latest is some(it) and recency(id, edition) <= recency(it, catalog.edition(it))) {
      continue
    }

    latest = id
  }

  found = try latest
  took_over_that_day = catalog.edition(found).published == date
    and editions.any(other => other != found and catalog.edition(other).published <= date)
  if took_over_that_day { none } else { found }
}
