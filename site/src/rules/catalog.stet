// What the designer has published, and what each edition was copied from.
import json { Json }
import time { Date }

pub type PatternId = distinct Int
pub type EditionId = distinct Int

// Patterns that name the same chart share it.
pub data Pattern is Json { name: Text, sizes: List<Text> = [], charts: List<Text> = [] }

// One size of one pattern. A yoke's "M" has nothing to do with a mitten's.
pub data PatternSize is Json { pattern: PatternId, name: Text }

// Something that a mistake can be in, and that's copied from one edition to the next as a whole.
pub type Part = words(PatternId) | chart(Text)
pub Part is Json

// A part as one edition prints it. It has no source if it was written or drawn for that edition.
pub data Piece is Json { part: Part, source: EditionId? = none }

// A single pattern, a collection or a translation, as it went out. They differ only in their
// pieces and their language.
pub data Edition is Json {
  title: Text,
  label: Text,
  language: Text,
  published: Date,
  pieces: List<Piece>,
  sizes: List<PatternSize> = [],
}

pub fn Edition.name(self) -> Text { "{@title}, {@label}" }

pub fn Edition.prints(self, part: Part) -> Bool { @pieces.any(piece => piece.part == part) }

pub fn Edition.source_of(self, part: Part) -> EditionId? {
  piece = try @pieces.first_where(piece => piece.part == part)
  piece.source
}

// An edition is only ever copied from an earlier one, so no trace can go round in a circle.
pub data Catalog is Json {
  patterns: Map<PatternId, Pattern> = Map(),
  editions: Map<EditionId, Edition> = Map(),
} where editions.all((id, edition) => edition.copies_only_before(id))

pub fn Edition.copies_only_before(self, id: EditionId) -> Bool {
  @pieces.all(piece => if piece.source is some(source) { 0 <= source < id } else { true })
}

pub fn Catalog.prints(self, id: EditionId, part: Part) -> Bool {
  edition = @editions.get(id) else return false
  edition.prints(part)
}

pub fn Catalog.source_of(self, id: EditionId, part: Part) -> EditionId? {
  claim if result is some(source) { 0 <= source < id and @prints(id, part) }

  edition = try @editions.get(id)
  edition.source_of(part)
}

pub fn Catalog.share_language(self, one: EditionId, other: EditionId) -> Bool {
  @editions.get(one)?.language == @editions.get(other)?.language
}

// The lookups below are for ids that the book itself holds, which links.stet keeps valid.
pub fn Catalog.edition(self, id: EditionId) -> read Edition {
  @editions.get(id) else panic("no edition has this id")
}

pub fn Catalog.pattern(self, id: PatternId) -> read Pattern {
  @patterns.get(id) else panic("no pattern has this id")
}

pub fn Edition.patterns(self) -> List<PatternId> {
  @pieces.filter_map(piece => if piece.part is :words(pattern) { pattern } else { none })
}

// The editions that print a part, oldest first.
pub fn Catalog.printings(self, part: Part) -> List<EditionId> {
  claim every id: EditionId { result.has(id) == @prints(id, part) }

  @editions.keys().filter(id => @prints(id, part)).sorted()
}

pub fn Catalog.patterns_with(self, part: Part) -> List<PatternId> {
  match part {
    :words(pattern) => [pattern]
    :chart(name) => @patterns.keys().filter(id => @pattern(id).charts.has(name))
  }
}

pub fn Catalog.charts_of(self, patterns: [PatternId]) -> List<Text> {
  Set.of(patterns.flat_map(id => @pattern(id).charts)).into_list()
}

pub fn Catalog.sizes_of(self, pattern: PatternId) -> List<PatternSize> {
  @pattern(pattern).sizes.map(name => PatternSize { pattern, name })
}

pub fn Catalog.part_name(self, part: Part) -> Text {
  match part {
    :words(id) => @pattern(id).name
    :chart(name) => if name.lower_ascii().contains("chart") { name } else { "{name} chart" }
  }
}

pub fn Catalog.next_pattern_id(self) -> PatternId {
  PatternId(Int(@patterns.keys().max() else PatternId(0)) + 1)
}

pub fn Catalog.next_edition_id(self) -> EditionId {
  claim every id, _ in @editions { id < result }

  EditionId(Int(@editions.keys().max() else EditionId(0)) + 1)
}

// The patterns come before their charts.
pub fn Catalog.parts_of(self, patterns: [PatternId]) -> List<Part> {
  patterns.map(id => Part.words(id)) + @charts_of(patterns).map(name => Part.chart(name))
}

pub fn Catalog.printed_parts(self) -> List<Part> {
  @parts_of(@patterns.keys()).filter(part => not @printings(part).is_empty())
}

pub fn Catalog.languages(self) -> List<Text> {
  Set.of(@editions.map((_, edition) => edition.language)).into_list()
}
