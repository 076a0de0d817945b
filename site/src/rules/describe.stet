// Puts the book's facts into English.
import ./buyer { News }
import ./catalog { Catalog, Edition, PatternId, PatternSize }
import ./correction { Correction, CorrectionId }
import ./shelf { Shelf }
import ./sparing { Spared }

// Gives "S, M and L".
pub fn listed(names: [Text]) -> Text {
  last = names.last() else return ""
  if names.size == 1 { last } else { "{names[..names.size - 1].join(", ")} and {last}" }
}

pub fn patterns(catalog: Catalog, ids: [PatternId]) -> Text {
  listed(ids.map(id => catalog.pattern(id).name))
}

// Gives "Voe Kep: Crown, round 1".
pub fn heading(catalog: Catalog, correction: Correction) -> Text {
  "{catalog.part_name(correction.part)}: {correction.wording.place}"
}

// Names some of a correction's sizes. A chart's say which pattern they belong to.
pub fn sizes(catalog: Catalog, correction: Correction, chosen: [PatternSize]) -> Text {
  if correction.sizes.is_empty() { "All sizes" } else { some_sizes(catalog, correction, chosen) }
}

pub fn some_sizes(catalog: Catalog, correction: Correction, chosen: [PatternSize]) -> Text {
  groups = chosen.group_by(size => size.pattern).map((pattern, group) => {
    names = listed(group.map(size => size.name))
    if correction.part is :chart(_) { "{names} of {catalog.pattern(pattern).name}" } else { names }
  })

  "{if chosen.size == 1 { "Size" } else { "Sizes" }} {groups.join("; ")}"
}

expect listed([]) == "" and listed(["S"]) == "S" and listed(["S", "M", "L"]) == "S, M and L"

// Gives "No. 1 · No. 4 withdrawn".
pub fn news(items: [News]) -> Text {
  labels = items.map(item => match item {
    :correction(id) | :replacement(id) => "No. {id}"
    :withdrawal(id) => "No. {id} withdrawn"
    :in_doubt(id) => "No. {id} in doubt"
  })

  Set.of(labels).into_list().join(" · ")
}

// Gives "No. 1 and No. 4's withdrawal".
pub fn news_in_words(items: [News]) -> Text {
  listed(items.map(item => match item {
    :correction(id) | :replacement(id) | :in_doubt(id) => "No. {id}"
    :withdrawal(id) => "No. {id}'s withdrawal"
  }))
}

// Gives "No. 2 would no longer reach Gruting Yoke, first edition."
pub fn spared(catalog: Catalog, all: [Spared]) -> Text {
  all
    .group_by(it => it.correction)
    .map((id, group) => {
      "No. {id} would no longer reach {group.map(it => catalog.edition(it.edition).name()).join("; ")}."
    })
    .join(" ")
}

// What has to be done to a shelf, so that each copy has just this slip.
pub fn shelf_job(shelf: Shelf, slip: [CorrectionId]) -> Text {
  if shelf.out_of_date(slip) == 0 {
    return if slip.is_empty() { "No slip is needed." } else { "Every copy has its slip." }
  }

  (bare, slipped) = (copies(shelf.bare), copies(shelf.slipped))
  if slip.is_empty() { return "Take the old slip out of {slipped}." }
  if shelf.slipped == 0 or shelf.slip == slip { return "Put a slip in {bare}." }
  if shelf.bare == 0 { return "Replace the old slip in {slipped}." }
  "Replace the old slip in {slipped}, and put one in {shelf.bare} more."
}

pub fn copies(count: Int) -> Text {
  if count == 1 { "1 copy" } else { "{count} copies" }
}

// Gives "Pattern", "Collection of 3" or "German translation".
pub fn kind(catalog: Catalog, edition: Edition) -> Text {
  patterns = edition.patterns()
  is_translated = patterns.any(
    id => catalog.edition(catalog.printings(:words(id))[0]).language != edition.language
  )
  match (patterns.size, is_translated) {
    (1, false) => "Pattern"
    (1, true) => "{edition.language} translation"
    (count, false) => "Collection of {count}"
    (count, true) => "{edition.language} collection of {count}"
  }
}

// The editions that this one was copied from.
pub fn sources(catalog: Catalog, edition: Edition) -> Text {
  Set.of(edition.pieces.filter_map(piece => piece.source))
    .map(source => {
      gave_words = edition.patterns().any(id => edition.source_of(:words(id)) == source)
      "{catalog.edition(source).name()}{if gave_words { "" } else { " (chart only)" }}"
    })
    .join("; ")
}
