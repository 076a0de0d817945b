// Words a notice or a slip. notices.stet and slips.stet have already chosen what goes in it.
import ./book { Book }
import ./catalog { Catalog, EditionId, PatternSize }
import ./correction { Correction, CorrectionId, Wording }
import ./describe
import ./notices { Notice }
import ./trace
import ./trace_claims { has_mistake, trace_is_exact }

// A correction as it stands in some of the reader's copies, which share its wording.
pub data Version { copies: List<Text>, wording: Wording }

pub data Entry {
  key id: CorrectionId,
  title: Text,
  is_withdrawn: Bool,
  sizes: Text,
  // Why it was withdrawn, if the designer said.
  reason: Text,
  // The corrections that the reader needs in its place. With none, they keep to what's printed.
  replaced_by: List<CorrectionId>,
  versions: List<Version>,
  // The languages of the reader's copies for which the designer has given no wording.
  untranslated: List<Text>,
}

pub data Letter {
  subject: Text,
  greeting: Text,
  opening: Text,
  entries: List<Entry>,
  closing: Text,
}

// Whether an entry says just what the owner of these editions needs.
spec fn fits(book: Book, entry: Entry, owned: [EditionId]) -> Bool {
  catalog = book.catalog
  correction = book.corrections.get(entry.id) else return false
  faulty = faulty_copies(catalog, correction, owned)
  sizes = if faulty.is_empty() {
    correction.sizes
  } else {
    affected_sizes(catalog, correction, faulty)
  }

  names_just(catalog, correction, entry.versions, faulty)
    and (if faulty.is_empty() {
      entry.versions is [only] and only.wording == correction.wording
    })
    and entry.is_withdrawn == (correction.withdrawal is not none)
    and entry.reason == (correction.withdrawal?.reason else "")
    and entry.sizes == describe.sizes(catalog, correction, sizes)
    and every other: CorrectionId {
      entry.replaced_by.has(other) == is_replacement(book, other, entry.id, owned)
    }
}

// Whether `id` stands, replaces `earlier`, and has its mistake in one of these editions.
spec fn is_replacement(
  book: Book,
  id: CorrectionId,
  earlier: CorrectionId,
  owned: [EditionId],
) -> Bool {
  correction = book.corrections.get(id) else return false
  correction.withdrawal is none
    and leads_to(book, correction.replaces, earlier, book.corrections.size)
    and any edition in owned { has_mistake(book.catalog, correction, edition) }
}

// Whether `earlier` is `first`, or what that replaced, and so on, in a chain of at most `length`.
spec fn leads_to(book: Book, first: CorrectionId?, earlier: CorrectionId, length: Int) -> Bool {
  if length <= 0 { return false }
  id = first else return false
  id == earlier or leads_to(book, book.corrections.get(id)?.replaces, earlier, length - 1)
}

// Whether each of the copies is named, under the wording in its own language, and no other is.
spec fn names_just(
  catalog: Catalog,
  correction: Correction,
  versions: [Version],
  copies: [EditionId],
) -> Bool {
  (every id in copies {
    any version in versions { quotes(catalog, correction, version, id) }
  })
    and (copies.is_empty() or every version in versions { not version.copies.is_empty() })
    and every version in versions {
      every name in version.copies {
        any id in copies {
          name == catalog.editions[id].name() and quotes(catalog, correction, version, id)
        }
      }
    }
}

spec fn quotes(catalog: Catalog, correction: Correction, version: Version, id: EditionId) -> Bool {
  edition = catalog.editions.get(id) else return false
  version.copies.has(edition.name())
    and version.wording == (correction.translations.get(edition.language) else correction.wording)
}

pub fn letter(book: Book, notice: Notice) -> Letter {
  claim result.entries.map(entry => entry.id) == notice.items.map(news => news.subject())
  claim every entry in result.entries {
    fits(book, entry, book.buyers[notice.to].purchases.map(bought => bought.edition))
  }

  buyer = book.buyers[notice.to]
  owned = buyer.purchases.map(bought => bought.edition)
  entries = notice.items.map(news => entry_for(book, news.subject(), owned))
  withdrawals = entries.count(entry => entry.is_withdrawn)
  Letter {
    subject: subject(book, entries.size - withdrawals),
    greeting: "Dear {buyer.name},",
    opening: opening(entries.size - withdrawals, withdrawals),
    entries,
    closing: "With apologies, and happy knitting,\n{book.designer}".trim(),
  }
}

pub fn slip(book: Book, edition: EditionId, ids: [CorrectionId]) -> List<Entry> {
  claim result.map(entry => entry.id) == ids
  claim every entry in result { fits(book, entry, [edition]) }

  ids.map(id => entry_for(book, id, [edition]))
}

fn subject(book: Book, corrections: Int) -> Text {
  what = match corrections {
    0 => "A knitting pattern correction is withdrawn"
    1 => "A correction to your knitting pattern"
    else => "{corrections} corrections to your knitting patterns"
  }

  if book.designer.is_empty() { what } else { "{what} ({book.designer})" }
}

fn opening(corrections: Int, withdrawals: Int) -> Text {
  found = if corrections == 1 { "a mistake" } else { "{corrections} mistakes" }
  earlier = if withdrawals == 1 { "a correction" } else { "{withdrawals} corrections" }
  match (corrections, withdrawals) {
    (_, 0) => "I've found {found} in what you bought from me."
    (0, _) => "I have to take back {earlier} that I gave you."
    else => "I've found {found} in what you bought from me, and I have to take back {earlier} that I gave you."
  }
}

// An entry names only those of the reader's copies, and their sizes, that have the mistake.
fn entry_for(book: Book, id: CorrectionId, owned: [EditionId]) -> Entry {
  claim result.id == id and fits(book, result, owned)

  (catalog, correction) = (book.catalog, book.corrections[id])
  copies = faulty_copies(catalog, correction, owned)
  languages = Set.of(copies.map(edition => catalog.edition(edition).language))
  Entry {
    id,
    title: catalog.part_name(correction.part),
    is_withdrawn: correction.is_withdrawn(),
    sizes: describe.sizes(catalog, correction, sizes_to_name(catalog, correction, copies)),
    reason: correction.withdrawal?.reason else "",
    replaced_by: replacements(book, id, owned),
    versions: versions(catalog, correction, copies),
    untranslated: languages.into_list()
      .filter(it => it != correction.language and not correction.translations.has(it)),
  }
}

pub fn replacements(book: Book, earlier: CorrectionId, owned: [EditionId]) -> List<CorrectionId> {
  claim every id: CorrectionId { result.has(id) == is_replacement(book, id, earlier, owned) }

  book.corrections.keys().filter(id => {
    it = book.corrections[id]
    not it.is_withdrawn()
      and replaces(book, it, earlier)
      and not faulty_copies(book.catalog, it, owned).is_empty()
  })
}

// A chain can't be longer than the book, unless it goes round in a circle, as a backup's might.
fn replaces(book: Book, correction: Correction, earlier: CorrectionId) -> Bool {
  spec answer = leads_to(book, correction.replaces, earlier, book.corrections.size)
  claim result == answer

  var next = correction.replaces
  for step in 0..book.corrections.size {
    invariant answer == leads_to(book, next, earlier, book.corrections.size - step)

    id = next else return false
    if id == earlier { return true }
    next = book.corrections.get(id)?.replaces
  }

  false
}

pub fn faulty_copies(
  catalog: Catalog,
  correction: Correction,
  owned: [EditionId],
) -> List<EditionId> {
  claim every id: EditionId {
    result.has(id) == (owned.has(id) and has_mistake(catalog, correction, id))
  }

  prove every id: EditionId {
    trace.is_faulty(catalog, correction, id) == has_mistake(catalog, correction, id)
  } by {
    trace_is_exact(catalog, correction, id)
  }

  catalog.editions.keys().filter(id => owned.has(id) and trace.is_faulty(catalog, correction, id))
}

pub fn sizes_to_name(
  catalog: Catalog,
  correction: Correction,
  copies: [EditionId],
) -> List<PatternSize> {
  if copies.is_empty() { correction.sizes } else { affected_sizes(catalog, correction, copies) }
}

fn affected_sizes(
  catalog: Catalog,
  correction: Correction,
  copies: [EditionId],
) -> List<PatternSize> {
  claim every size: PatternSize {
    result.has(size)
      == (correction.sizes.has(size) and any id in copies {
        catalog.editions.get(id) is some(edition) and edition.sizes.has(size)
      })
  }

  correction.sizes.filter(size => copies.any(it => catalog.edition(it).sizes.has(size)))
}

// A withdrawal is still owed to someone whose sale was struck out, so there may be no copies.
pub fn versions(catalog: Catalog, correction: Correction, copies: [EditionId]) -> List<Version> {
  claim names_just(catalog, correction, result, copies)
  claim if copies.is_empty() { result is [only] and only.wording == correction.wording }

  if copies.is_empty() { return [Version { copies: [], wording: correction.wording }] }

  var found = List<Version>()
  for at, id in copies {
    invariant names_just(catalog, correction, found, copies[..at])

    edition = catalog.edition(id)
    wording = correction.translations.get(edition.language) else correction.wording
    match found.find_where(version => version.wording == wording) {
      some(same) => found[same].copies.push(edition.name())
      none => found.push(Version { copies: [edition.name()], wording })
    }
  }

  found
}

pub fn Entry.heading(self) -> Text {
  "No. {@id}{if @is_withdrawn { " is withdrawn" } else { "" }}: {@title}"
}

// What a follow-up says in place of "Keep to".
pub fn Entry.replacement(self) -> Text? {
  if @replaced_by.is_empty() { return none }
  "Replaced by {describe.listed(@replaced_by.map(id => "No. {id}"))}"
}

pub fn Letter.text(self) -> Text {
  var paragraphs: List<Text> = [@greeting, @opening]
  for entry in @entries { paragraphs.push(entry.text()) }
  paragraphs.push(@closing)
  paragraphs.join("\n\n")
}

fn Entry.text(self) -> Text {
  var lines: List<Text> = [@heading(), @sizes, @reason]
  for version in @versions {
    wording = version.wording
    if not version.copies.is_empty() { lines.push("In {version.copies.join("; ")}") }
    lines.push("  {wording.place}")
    lines += if @is_withdrawn {
      ["  Ignore: {wording.right}", "  {@replacement() else "Keep to: {wording.wrong}"}"]
    } else {
      ["  It says: {wording.wrong}", "  It should say: {wording.right}"]
    }
  }

  lines.filter(line => not line.is_empty()).join("\n")
}
