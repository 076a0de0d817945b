// An edition while it's being typed.
import time { Date }
import unicode
import ./book { Book, Refusal }
import ./catalog { Catalog, Edition, EditionId, Part, PatternId, PatternSize, Piece }
import ./correction { CorrectionId }
import ./publishing
import ./spelling
import ./trace { Standing }

pub data EditionDraft {
  // The edition that's being changed, if it isn't a new one.
  id: EditionId? = none,
  title: Text = "",
  label: Text = "",
  language: Text = "English",
  published: Date,
  patterns: List<PatternId> = [],
  sizes: List<PatternSize> = [],
  // The sources that the designer has chosen. Any other part gets its likeliest.
  sources: Map<Part, EditionId?> = Map(),
  fixes: List<CorrectionId> = [],
}

pub fn EditionDraft.of(id: EditionId, edition: Edition) -> EditionDraft {
  EditionDraft {
    id,
    title: edition.title,
    label: edition.label,
    language: edition.language,
    published: edition.published,
    patterns: edition.patterns(),
    sizes: edition.sizes,
    sources: Map.of(edition.pieces, piece => (piece.part, piece.source)),
  }
}

// A reprint or a translation, which starts with everything copied from `source`.
pub fn EditionDraft.following(source: EditionId, edition: Edition, today: Date) -> EditionDraft {
  EditionDraft {
    ..EditionDraft.of(source, edition),
    id: none,
    label: "",
    published: today,
    sources: Map.of(edition.pieces, piece => (piece.part, some(source))),
  }
}

pub fn EditionDraft.toggle_pattern(edit self, catalog: Catalog, pattern: PatternId) {
  @sizes.retain(size => size.pattern != pattern)
  if @patterns.has(pattern) {
    @patterns.retain(other => other != pattern)
  } else {
    @patterns.push(pattern)
    @sizes += catalog.sizes_of(pattern)
  }
}

// A pattern's charts come along with it, unless they're chosen again afterward.
pub fn EditionDraft.choose_source(edit self, catalog: Catalog, part: Part, source: EditionId?) {
  @sources[part] = source
  if part is :words(pattern) {
    for name in catalog.pattern(pattern).charts { @sources.swap_remove(:chart(name)) }
  }
}

pub fn EditionDraft.number(self, catalog: Catalog) -> EditionId {
  @id else catalog.next_edition_id()
}

// The edition as far as it's been typed. Another tab may have removed one of its patterns.
pub fn EditionDraft.so_far(self, catalog: Catalog) -> Edition {
  claim result.title == unicode.trim(@title) and result.label == unicode.trim(@label)
  claim result.language == spelling.known_spelling(@language, catalog.languages())
  claim result.published == @published
  claim every size: PatternSize {
    result.sizes.has(size)
      == (@sizes.has(size)
        and @patterns.has(size.pattern)
        and catalog.patterns.get(size.pattern) is some(it)
        and it.sizes.has(size.name))
  }

  patterns = @patterns.filter(id => catalog.patterns.has(id))
  var edition = Edition {
    title: unicode.trim(@title),
    label: unicode.trim(@label),
    language: spelling.known_spelling(@language, catalog.languages()),
    published: @published,
    pieces: [],
    sizes: patterns.flat_map(id => catalog.sizes_of(id)).filter(size => @sizes.has(size)),
  }

  for part in catalog.parts_of(patterns) {
    source =
      @sources.get(part) else publishing.likely_source(catalog, @number(catalog), edition, part)
    edition.pieces.push(Piece { part, source })
  }

  edition
}

// The mistakes that a new edition would inherit, or would have to be checked for.
pub fn EditionDraft.inherited(self, book: Book) -> List<(CorrectionId, Standing)> {
  (id, edition) = (@number(book.catalog), @so_far(book.catalog))
  if @id is not none or not edition.copies_only_before(id) { return [] }

  var catalog = copy book.catalog

  // allow(slow-guard): One designer's editions are few.
  catalog.editions[id] = edition
  book.corrections
    .filter((_, correction) => not correction.is_withdrawn())
    .map((number, correction) => (number, trace.standing(catalog, correction, id)))
    .filter(((_, standing)) => standing is :faulty | :unchecked | :sizes_unknown | :source_unknown)
}

pub fn EditionDraft.save(self, edit book: Book) {
  spec saved = @number((old book).catalog)
  claim publishing.changes_only(old book, book, saved)

  // Nothing is marked as right unless the designer ticked it.
  claim every number, was in old book.corrections {
    @fixes.has(number) or book.corrections[number].findings.get(saved) == was.findings.get(saved)
  }

  claim if succeeds {
    publishing.differ_only_in_charts(@so_far((old book).catalog), book.catalog.editions.get(saved))
  }

  edition = @so_far(book.catalog)
  if edition.title.is_empty() or edition.label.is_empty() or edition.language.is_empty() {
    fail Refusal { reason: "Give the title, which edition it is, and its language." }
  }

  for id in edition.patterns() {
    if not edition.sizes.any(size => size.pattern == id) {
      fail Refusal { reason: "Tick at least one size of {book.catalog.pattern(id).name}." }
    }
  }

  if @id is some(id) { return publishing.change_edition(edit book, id, edition) }

  // A tick doesn't count once a change of source has taken its box away.
  fixes = @inherited(book).map(((id, _)) => id).filter(id => @fixes.has(id))
  publishing.add_edition(edit book, edition, fixes)
}
