// A correction while it's being typed.
import time { Date }
import unicode
import ./book { Refusal }
import ./catalog { Catalog, EditionId, Part, PatternSize }
import ./correction { Correction, CorrectionId, Wording }

pub const blank = Wording { place: "", wrong: "", right: "" }

pub data CorrectionDraft {
  part: Part? = none,
  sizes: List<PatternSize> = [],
  origin: EditionId? = none,
  wording: Wording = blank,
  // Until it's saved or translated it has none, and follows the edition where it began.
  language: Text? = none,
  translations: Map<Text, Wording> = Map(),
  replaces: CorrectionId? = none,
}

pub fn CorrectionDraft.of(correction: Correction) -> CorrectionDraft {
  CorrectionDraft {
    part: correction.part,
    sizes: correction.sizes,
    origin: correction.origin,
    wording: correction.wording,
    language: correction.language,
    translations: correction.translations,
    replaces: correction.replaces,
  }
}

// Most mistakes were there from the start, so the origin is the part's first printing.
pub fn CorrectionDraft.choose_part(edit self, catalog: Catalog, part: Part?) {
  (@part, @sizes, @replaces) = (part, [], none)
  @origin = if part is some(chosen) { catalog.printings(chosen).min() } else { none }
}

pub fn CorrectionDraft.translate(edit self, catalog: Catalog, language: Str, wording: Wording) {
  @language = @main_language(catalog)
  @translations[language] = wording
}

pub fn CorrectionDraft.main_language(self, catalog: Catalog) -> Text? {
  @language else catalog.editions.get(try @origin)?.language
}

// The other languages that the part is printed in, or that already have a wording.
pub fn CorrectionDraft.other_languages(self, catalog: Catalog) -> List<Text> {
  printings = catalog.printings(@part else return [])
  languages = Set.of(printings.map(id => catalog.edition(id).language) + @translations.keys())
  languages.into_list().filter(language => language != @main_language(catalog))
}

// The correction as far as it's been typed, which is enough to trace.
pub fn CorrectionDraft.so_far(self, catalog: Catalog, today: Date) -> Correction? {
  part = try catalog.printed_parts().first_where(it => it == @part)
  Correction {
    part,
    // The sizes go in their pattern's order, whichever was ticked first.
    sizes: catalog.patterns_with(part)
      .flat_map(id => catalog.sizes_of(id))
      .filter(size => @sizes.has(size)),
    origin: try @origin,
    wording: @wording,
    language: try @main_language(catalog),
    recorded: today,
    replaces: @replaces,
  }
}

pub fn CorrectionDraft.finish(self, catalog: Catalog, today: Date) -> Correction {
  var correction = @so_far(catalog, today)
    else fail Refusal { reason: "Choose what the mistake is in." }
  correction.wording = tidied(@wording, correction.language)
  for language in @other_languages(catalog) {
    typed = @translations.get(language) else continue
    if trimmed(typed) != blank { correction.translations[language] = tidied(typed, language) }
  }

  correction
}

fn tidied(typed: Wording, language: Str) -> Wording {
  wording = trimmed(typed)
  if wording.place.is_empty() or wording.wrong.is_empty() or wording.right.is_empty() {
    fail Refusal {
      reason: "The {language} wording needs a place, what it says and what it should say.",
    }
  }

  if wording.wrong == wording.right {
    fail Refusal { reason: "The {language} wording is the same before and after." }
  }

  wording
}

fn trimmed(it: Wording) -> Wording {
  Wording {
    place: unicode.trim(it.place),
    wrong: unicode.trim(it.wrong),
    right: unicode.trim(it.right),
  }
}
