// What a trace promises. Each of these is proved for every catalog and every correction.
import ./catalog { Catalog, Edition, EditionId, Part }
import ./correction { Correction, Finding }
import ./trace { Standing, rests_on_a_guess, standing, text_standing, traced_standing }

// Whether `id` was copied, in any number of steps, from an edition where the mistake was seen, with
// no edition on the way that was seen to be right.
pub spec fn inherits(catalog: Catalog, correction: Correction, id: EditionId) -> Bool {
  decreases max(Int(id), 0)

  edition = catalog.editions.get(id) else return false
  piece = edition.pieces.first_where(piece => piece.part == correction.part) else return false
  if id == correction.origin or correction.findings.get(id) == :has_mistake { return true }
  if correction.findings.get(id) == :is_right { return false }
  source = piece.source else return false
  inherits(catalog, correction, source)
}

pub spec fn prints_affected_size(catalog: Catalog, correction: Correction, id: EditionId) -> Bool {
  edition = catalog.editions.get(id) else return false
  correction.sizes.is_empty() or any size in edition.sizes { correction.sizes.has(size) }
}

// Whether the edition has a pattern that the designer is still to answer for.
pub spec fn awaits_answer(catalog: Catalog, correction: Correction, id: EditionId) -> Bool {
  edition = catalog.editions.get(id) else return false
  any piece in edition.pieces {
    piece.part is :words(pattern) and correction.unanswered.has(pattern)
  }
}

// Whether the mistake is really on the edition's pages.
pub spec fn has_mistake(catalog: Catalog, correction: Correction, id: EditionId) -> Bool {
  inherits(catalog, correction, id) and prints_affected_size(catalog, correction, id)
}

// Whether the mistake was seen in `id` or in an edition that it descends from, whatever was seen on
// the way.
pub spec fn is_exposed(catalog: Catalog, correction: Correction, id: EditionId) -> Bool {
  decreases max(Int(id), 0)

  edition = catalog.editions.get(id) else return false
  piece = edition.pieces.first_where(piece => piece.part == correction.part) else return false
  if id == correction.origin or correction.findings.get(id) == :has_mistake { return true }
  source = piece.source else return false
  is_exposed(catalog, correction, source)
}

// Whether `id` was seen to be right, or was copied from an edition that was, with no translation on
// the way and no edition where the mistake was seen.
pub spec fn is_known_right(catalog: Catalog, correction: Correction, id: EditionId) -> Bool {
  decreases max(Int(id), 0)

  edition = catalog.editions.get(id) else return false
  piece = edition.pieces.first_where(piece => piece.part == correction.part) else return false
  if id == correction.origin or correction.findings.get(id) == :has_mistake { return false }
  if correction.findings.get(id) == :is_right { return true }
  source = piece.source else return false
  catalog.editions.get(source)?.language == edition.language
    and is_known_right(catalog, correction, source)
}

// Whether `id` gained the chart along with its pattern, or was copied from an edition that did,
// with nothing seen on the way.
pub spec fn is_guessed(catalog: Catalog, correction: Correction, id: EditionId) -> Bool {
  decreases max(Int(id), 0)

  edition = catalog.editions.get(id) else return false
  piece = edition.pieces.first_where(piece => piece.part == correction.part) else return false
  if id == correction.origin or correction.findings.has(id) { return false }
  if correction.guessed.has(id) { return true }
  source = piece.source else return false
  is_guessed(catalog, correction, source)
}

// Whether `id` is `ancestor`, or got this part from it in any number of steps.
pub spec fn descends_from(
  catalog: Catalog,
  part: Part,
  id: EditionId,
  ancestor: EditionId,
) -> Bool {
  decreases max(Int(id), 0)

  if id == ancestor { return true }
  edition = catalog.editions.get(id) else return false
  piece = edition.pieces.first_where(piece => piece.part == part) else return false
  source = piece.source else return false
  descends_from(catalog, part, source, ancestor)
}

// The trace reaches every edition that inherited the mistake, and no other.
pub proof fn trace_is_exact(catalog: Catalog, correction: Correction, id: EditionId) {
  claim (text_standing(catalog, correction, id) == :faulty) == inherits(catalog, correction, id)
  claim (standing(catalog, correction, id) == :faulty) == has_mistake(catalog, correction, id)
  decreases max(Int(id), 0)

  if catalog.source_of(id, correction.part) is some(source) {
    trace_is_exact(catalog, correction, source)
  }
}

// Each of the other standings is exact too.
pub proof fn standings_are_exact(catalog: Catalog, correction: Correction, id: EditionId) {
  spec text = text_standing(catalog, correction, id)
  spec exposed = is_exposed(catalog, correction, id)
  spec known_right = is_known_right(catalog, correction, id)
  claim (text == :clear) == not exposed
  claim (text == :fixed) == (exposed and known_right)
  claim (text == :unchecked)
    == (exposed and not known_right and not inherits(catalog, correction, id))
  claim rests_on_a_guess(catalog, correction, id) == is_guessed(catalog, correction, id)
  claim standing(catalog, correction, id)
    == if is_guessed(catalog, correction, id)
        and awaits_answer(catalog, correction, id)
        and not inherits(catalog, correction, id) {
          :source_unknown
        } else if exposed and not prints_affected_size(catalog, correction, id) {
          if inherits(catalog, correction, id) and awaits_answer(catalog, correction, id) {
            :sizes_unknown
          } else {
            :other_sizes
          }
        } else {
          text
        }

  decreases max(Int(id), 0)

  trace_is_exact(catalog, correction, id)
  if catalog.source_of(id, correction.part) is some(source) {
    standings_are_exact(catalog, correction, source)
  }
}

// An edition counts as fixed only if it, or one in its own language that it was copied from, was
// seen to be right.
pub proof fn fix_is_in_own_language(catalog: Catalog, correction: Correction, id: EditionId) {
  claim if text_standing(catalog, correction, id) == :fixed {
    any other, finding in correction.findings {
      finding == :is_right
        and catalog.editions.get(other)?.language == catalog.editions.get(id)?.language
        and descends_from(catalog, correction.part, id, other)
    }
  }

  decreases max(Int(id), 0)

  if catalog.source_of(id, correction.part) is some(source) {
    fix_is_in_own_language(catalog, correction, source)
  }
}

// Whether two versions of a correction are traced alike, apart from what was seen in one edition.
pub spec fn differs_only_at(before: Correction, after: Correction, edition: EditionId) -> Bool {
  after.part == before.part
    and after.origin == before.origin
    and identical(after.sizes, before.sizes)
    and identical(after.unanswered, before.unanswered)
    and every other: EditionId {
      other == edition
        or (after.findings.get(other) == before.findings.get(other)
          and after.guessed.has(other) == before.guessed.has(other))
    }
}

// Marking one edition as right never makes an edition in another language fixed, or clear.
pub proof fn fix_stops_at_translation(
  catalog: Catalog,
  before: Correction,
  after: Correction,
  marked: EditionId,
  id: EditionId,
) {
  require differs_only_at(before, after, marked) and after.findings.get(marked) == :is_right

  spec was = text_standing(catalog, before, id)
  spec now = text_standing(catalog, after, id)
  claim if was == :clear { now == :clear }
  claim if now == :clear and before.findings.get(marked) != :has_mistake { was == :clear }
  claim if now == :fixed and was != :fixed { catalog.share_language(marked, id) }
  claim if now == :fixed
      and rests_on_a_guess(catalog, before, id)
      and not rests_on_a_guess(catalog, after, id) {
    catalog.share_language(marked, id)
  }

  decreases max(Int(id), 0)

  if catalog.source_of(id, before.part) is some(source) {
    fix_stops_at_translation(catalog, before, after, marked, source)
  }
}

// How an edition stands depends on nothing that was published after it.
pub proof fn later_editions_change_nothing(
  before: (Catalog, Correction),
  after: (Catalog, Correction),
  added: EditionId,
  id: EditionId,
) {
  require id < added
  require differs_only_at(before.1, after.1, added)
  require every other: EditionId {
    other == added or identical(after.0.editions.get(other), before.0.editions.get(other))
  }

  claim text_standing(after.0, after.1, id) == text_standing(before.0, before.1, id)
  claim rests_on_a_guess(after.0, after.1, id) == rests_on_a_guess(before.0, before.1, id)
  claim standing(after.0, after.1, id) == standing(before.0, before.1, id)
  decreases max(Int(id), 0)

  if before.0.source_of(id, before.1.part) is some(source) {
    later_editions_change_nothing(before, after, added, source)
  }
}

// A correction's sizes and questions make no difference to which editions' text has the mistake.
pub proof fn sizes_change_no_text(
  catalog: Catalog,
  before: Correction,
  after: Correction,
  id: EditionId,
) {
  require identical(after, Correction {
    ..before,
    sizes: after.sizes,
    unanswered: after.unanswered,
  })

  claim text_standing(catalog, after, id) == text_standing(catalog, before, id)
  decreases max(Int(id), 0)

  if catalog.source_of(id, before.part) is some(source) {
    sizes_change_no_text(catalog, before, after, source)
  }
}

// If the mistake was seen in each of these editions or in its source among them, they all have it.
pub proof fn sightings_reach(
  catalog: Catalog,
  correction: Correction,
  editions: [EditionId],
  id: EditionId,
) {
  require every it in editions {
    catalog.prints(it, correction.part) and match correction.finding_in(it) {
      some(seen) => seen == :has_mistake
      none => catalog.source_of(it, correction.part) is some(source) and editions.has(source)
    }
  }

  claim if editions.has(id) { text_standing(catalog, correction, id) == :faulty }
  decreases max(Int(id), 0)

  if catalog.source_of(id, correction.part) is some(source) {
    sightings_reach(catalog, correction, editions, source)
  }
}

// Whether `back` has seen its mistake just where `correction` was seen to be made, and has seen the
// text to be right just where `correction` had seen its own mistake.
pub spec fn mirrors(catalog: Catalog, correction: Correction, back: Correction) -> Bool {
  back.part == correction.part and identical(back.sizes, correction.sizes) and every id: EditionId {
    back.finding_in(id) == mirrored_finding(catalog, correction, id)
  }
}

pub spec fn mirrored_finding(catalog: Catalog, correction: Correction, id: EditionId) -> Finding? {
  if correction.finding_in(id) is none { return none }
  match text_standing(catalog, correction, id) {
    :fixed => Finding.has_mistake
    :faulty => Finding.is_right
    else => none
  }
}

// Such a correction runs through the editions that were fixed, and through their translations.
pub proof fn mirror_follows_the_fix(
  catalog: Catalog,
  correction: Correction,
  back: Correction,
  id: EditionId,
) {
  require mirrors(catalog, correction, back)
  claim (text_standing(catalog, back, id) == :faulty)
    == (text_standing(catalog, correction, id) is :fixed | :unchecked)
  claim (standing(catalog, back, id) == :faulty)
    == (traced_standing(catalog, correction, id) is :fixed | :unchecked)
  decreases max(Int(id), 0)

  if catalog.source_of(id, correction.part) is some(source) {
    mirror_follows_the_fix(catalog, correction, back, source)
  }
}

// A fix was first seen somewhere.
pub proof fn fix_has_a_start(catalog: Catalog, correction: Correction, id: EditionId) {
  claim if text_standing(catalog, correction, id) is :fixed | :unchecked {
    any start: EditionId { mirrored_finding(catalog, correction, start) == :has_mistake }
  }

  decreases max(Int(id), 0)

  if mirrored_finding(catalog, correction, id) != :has_mistake
      and catalog.source_of(id, correction.part) is some(source) {
    fix_has_a_start(catalog, correction, source)
  }
}
