// Chooses the copies, sizes and replacements that each entry of a letter or a slip names.
// notices.stet and slips.stet have chosen its corrections, and letters.stet puts it into sentences.
import ./book { Book }
import ./catalog { Catalog, EditionId, PatternSize }
import ./copy_wording
import ./correction { Correction, CorrectionId, Wording }
import ./describe
import ./notices { Notice }
import ./replacing

pub type Kind =
  | correction
  | follow_up  // It has been withdrawn.
  // The reader has heard it, or their copy prints it, so it only says which of two to keep to.
  | reminder

// How a correction reads to someone who needs no reminder.
pub fn kind_of(correction: Correction) -> Kind {
  if correction.is_withdrawn() { :follow_up } else { :correction }
}

// A correction as it stands in some of the reader's copies, which share its wording.
pub data Version {
  copies: List<Text>,
  wording: Wording,
  // The sizes that are left in these copies, if a replacement has taken some.
  sizes: Text? = none,
}

pub data Entry {
  key id: CorrectionId,
  title: Text,
  kind: Kind,
  sizes: Text,
  // Why it was withdrawn, if the designer said.
  reason: Text,
  // The corrections that the reader needs in its place. With none, they keep to what's printed.
  replaced_by: List<CorrectionId>,
  // The reader's reversals whose place it takes.
  in_place_of: List<CorrectionId>,
  versions: List<Version>,
  // The languages of the reader's copies for which the designer has given no wording.
  untranslated: List<Text>,
}

// Whether an entry says just what the owner of these editions needs.
spec fn fits(book: Book, entry: Entry, owned: [EditionId]) -> Bool {
  catalog = book.catalog
  correction = book.corrections.get(entry.id) else return false
  copies = copies_to_name(
    book,
    entry.id,
    owned,
    if entry.kind == :reminder { entry.in_place_of } else { [] },
  )
  sizes = if copies.is_empty() {
    correction.sizes
  } else {
    affected_sizes(catalog, correction, copies)
  }

  names_just(book, entry.id, entry.versions, copies)
    and (if copies.is_empty() {
      entry.versions is [only] and only.wording == correction.wording and only.sizes is none
    })
    and (entry.kind == :follow_up) == (correction.withdrawal is not none)
    and entry.reason == (correction.withdrawal?.reason else "")
    and entry.sizes
      == (shared_sizes(entry.versions) else describe.sizes(catalog, correction, sizes))
    and every other: CorrectionId {
      entry.replaced_by.has(other) == replacing.is_replacement(book, other, entry.id, owned)
    }
}

// Whether each of the copies is named, under its own wording and sizes, and no other is.
spec fn names_just(book: Book, id: CorrectionId, versions: [Version], copies: [EditionId]) -> Bool {
  (every edition in copies {
    any version in versions { quotes(book, id, version, edition) }
  })
    and (copies.is_empty() or every version in versions { not version.copies.is_empty() })
    and every version in versions {
      every name in version.copies {
        any edition in copies {
          name == book.catalog.editions[edition].name() and quotes(book, id, version, edition)
        }
      }
    }
}

spec fn quotes(book: Book, id: CorrectionId, version: Version, edition: EditionId) -> Bool {
  printed = book.catalog.editions.get(edition) else return false
  version.copies.has(printed.name())
    and (version.wording, version.sizes) == reading(book, id, edition)
}

pub fn in_notice(book: Book, notice: Notice) -> List<Entry> {
  claim result.map(entry => entry.id) == notice.items.map(news => news.subject())
  claim every entry in result {
    fits(book, entry, book.buyers[notice.to].purchases.map(bought => bought.edition))
  }

  // A replacement names each reversal that the reader might otherwise knit by.
  claim every at, news in notice.items {
    result[at].in_place_of
      == if news is :replacement(id) {
        replacing.reversals_replaced(book, book.buyers[notice.to], id)
      } else {
        []
      }
  }

  buyer = book.buyers[notice.to]
  owned = buyer.purchases.map(bought => bought.edition)
  notice.items.map(news => {
    :replacement(id) = news else return entry_for(book, news.subject(), owned)
    is_new = not buyer.knows(:correction(id)) and replacing.has_copy_that_needs(book, id, buyer)
    entry_for(
      book,
      id,
      owned,
      in_place_of: replacing.reversals_replaced(book, buyer, id),
      is_reminder: not is_new,
    )
  })
}

pub fn on_slip(book: Book, edition: EditionId, ids: [CorrectionId]) -> List<Entry> {
  claim result.map(entry => entry.id) == ids
  claim every entry in result { fits(book, entry, [edition]) and entry.kind != :reminder }

  ids.map(id => {
    entry_for(
      book,
      id,
      [edition],
      in_place_of: ids.filter(other => replacing.must_say_it_displaces(book, id, other, edition)),
    )
  })
}

fn entry_for(
  book: Book,
  id: CorrectionId,
  owned: [EditionId],
  in_place_of: [CorrectionId] = [],
  is_reminder: Bool = false,
) -> Entry {
  claim result.id == id and fits(book, result, owned)
  claim result.in_place_of == in_place_of
  claim (result.kind == :reminder) == (is_reminder and book.corrections[id].withdrawal is none)

  (catalog, correction) = (book.catalog, book.corrections[id])
  kind = if is_reminder and not correction.is_withdrawn() {
    Kind.reminder
  } else {
    kind_of(correction)
  }

  copies = copies_to_name(book, id, owned, if kind == :reminder { in_place_of } else { [] })
  languages = Set.of(copies.map(edition => catalog.edition(edition).language))
  found = versions(book, id, copies)
  Entry {
    id,
    title: catalog.part_name(correction.part),
    kind,
    sizes: shared_sizes(found)
      else describe.sizes(catalog, correction, sizes_to_name(catalog, correction, copies)),
    reason: correction.withdrawal?.reason else "",
    replaced_by: replacing.replacements(book, id, owned),
    in_place_of: in_place_of.list(),
    versions: found,
    untranslated: languages.into_list()
      .filter(it => it != correction.language and not correction.translations.has(it)),
  }
}

// An entry names only those of the reader's copies that need it. A reminder names those in which it
// takes the place of these reversals.
fn copies_to_name(
  book: Book,
  id: CorrectionId,
  owned: [EditionId],
  reminded_of: [CorrectionId],
) -> List<EditionId> {
  claim every edition: EditionId {
    result.has(edition)
      == (owned.has(edition)
        and if reminded_of.is_empty() {
          replacing.is_needed(book, id, edition)
        } else {
          any other in reminded_of { replacing.must_say_it_displaces(book, id, other, edition) }
        })
  }

  book.catalog.editions.keys().filter(
    edition => owned.has(edition)
      and if reminded_of.is_empty() {
        replacing.needs(book, id, edition)
      } else {
        reminded_of.any(other => replacing.must_say_it_displaces(book, id, other, edition))
      }
  )
}

// The sizes that are left, if they're the same in every copy.
fn shared_sizes(of: [Version]) -> Text? {
  first = try of.first()
  if of.all(version => version.sizes == first.sizes) { first.sizes } else { none }
}

pub fn sizes_to_name(
  catalog: Catalog,
  correction: Correction,
  copies: [EditionId],
) -> List<PatternSize> {
  if copies.is_empty() { correction.sizes } else { affected_sizes(catalog, correction, copies) }
}

fn affected_sizes(
  catalog: Catalog,
  correction: Correction,
  copies: [EditionId],
) -> List<PatternSize> {
  claim every size: PatternSize {
    result.has(size)
      == (correction.sizes.has(size) and any id in copies {
        catalog.editions.get(id) is some(edition) and edition.sizes.has(size)
      })
  }

  correction.sizes.filter(size => copies.any(it => catalog.edition(it).sizes.has(size)))
}

// A correction's wording for one copy, and the sizes that it has left there.
fn reading(book: Book, id: CorrectionId, edition: EditionId) -> (Wording, Text?) {
  correction = book.corrections[id]
  left_out = replacing.displaced_sizes(book, id, edition)
  (
    copy_wording.wording_for(book, id, edition, correction.is_withdrawn(), left_out: left_out),
    replacing.sizes_left(book, id, edition)
      .map(left => describe.some_sizes(book.catalog, correction, left)),
  )
}

// A withdrawal is still owed to someone whose sale was struck out, so there may be no copies.
fn versions(book: Book, id: CorrectionId, copies: [EditionId]) -> List<Version> {
  claim names_just(book, id, result, copies)
  claim if copies.is_empty() {
    result is [only] and only.wording == book.corrections[id].wording and only.sizes is none
  }

  if copies.is_empty() {
    return [Version { copies: [], wording: book.corrections[id].wording }]
  }

  var found = List<Version>()
  for at, edition in copies {
    invariant names_just(book, id, found, copies[..at])

    name = book.catalog.edition(edition).name()
    (wording, sizes) = reading(book, id, edition)
    match found.find_where(version => version.wording == wording and version.sizes == sizes) {
      some(same) => found[same].copies.push(name)
      none => found.push(Version { copies: [name], wording, sizes })
    }
  }

  found
}
