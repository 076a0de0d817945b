// What reissuing promises. reissuing.stet claims each of these.
import unicode
import ./book { Book }
import ./buyer { News }
import ./catalog { Catalog, Edition, EditionId, Part }
import ./correction { Correction, CorrectionId, Finding }
import ./notices { is_owed }
import ./reissuing { Reissue }
import ./replacing { has_copy_that_needs, is_needed, may_knit_by_reversal, must_say_it_displaces }
import ./replacing_claims
import ./title { is_latest_of_title, title_of }
import ./trace { Standing, standing }
import ./trace_claims { has_mistake, trace_is_exact }

pub spec fn is_listed(catalog: Catalog, correction: Correction, id: EditionId) -> Bool {
  correction.withdrawal is none
    and is_latest_of_title(catalog, id)
    and has_mistake(catalog, correction, id)
}

// Whether it passes every rule but the one about names.
pub spec fn is_allowed(reissue: Reissue, book: Book, number: CorrectionId) -> Bool {
  correction = book.corrections.get(number) else return false
  not unicode.trim(reissue.label).is_empty()
    and not reissue.ticked.is_empty()
    and every id in reissue.ticked {
      is_listed(book.catalog, correction, id)
        and book.catalog.editions[id].published <= reissue.published
    }
}

// Whether `now` is like `was`, and is copied from it in every part.
pub spec fn follows(reissue: Reissue, source: EditionId, was: Edition, now: Edition) -> Bool {
  (now.title, now.language, now.sizes) == (was.title, was.language, was.sizes)
    and (now.label, now.published) == (unicode.trim(reissue.label), reissue.published)
    and now.pieces.size == was.pieces.size
    and every at, piece in now.pieces {
      piece.part == was.pieces[at].part and piece.source == source
    }
}

// Whether the `count` editions from `first` on are those of the ticked titles, in order, and every
// other is as it was.
pub spec fn adds_editions(
  reissue: Reissue,
  before: Catalog,
  after: Catalog,
  first: Int,
  count: Int,
) -> Bool {
  identical(after.patterns, before.patterns) and every id: EditionId {
    if first <= Int(id) < first + count {
      source = reissue.ticked[Int(id) - first]
      after.editions.get(id) is some(now)
        and before.editions.get(source) is some(was)
        and follows(reissue, source, was, now)
    } else {
      identical(after.editions.get(id), before.editions.get(id))
    }
  }
}

// Whether the `count` editions from `first` on are marked as right for one correction, and nothing
// else has changed but the catalog.
pub spec fn only_marks(
  before: Book,
  after: Book,
  fixed: CorrectionId,
  first: Int,
  count: Int,
) -> Bool {
  identical(after, Book { ..before, catalog: after.catalog, corrections: after.corrections })
    and after.corrections.size == before.corrections.size
    and (every number: CorrectionId {
      after.corrections.has(number) == before.corrections.has(number)
    })
    and every number, was in before.corrections {
      now = after.corrections[number]
      identical(now, Correction { ..was, findings: now.findings }) and every id: EditionId {
        now.findings.get(id)
          == if number == fixed and first <= Int(id) < first + count {
            some(Finding.is_right)
          } else {
            was.findings.get(id)
          }
      }
    }
}

pub spec fn keeps_standings(before: Book, after: Book) -> Bool {
  every number, was in before.corrections {
    every id, _ in before.catalog.editions {
      standing(after.catalog, after.corrections[number], id) == standing(before.catalog, was, id)
    }
  }
}

// Whether each buyer is owed just what they were. links.stet refuses a sale of no edition.
pub spec fn keeps_what_is_owed(before: Book, after: Book) -> Bool {
  every _, buyer in before.buyers {
    if every bought in buyer.purchases { before.catalog.editions.has(bought.edition) } {
      every news: News { is_owed(after, buyer, news) == is_owed(before, buyer, news) }
    }
  }
}

pub proof fn same_standings_owe_the_same(before: Book, after: Book, first: Int) {
  require replacing_claims.agree_before(before, after, first) and keeps_standings(before, after)
  require every id, _ in before.catalog.editions { Int(id) < first }
  claim keeps_what_is_owed(before, after)

  prove every number: CorrectionId {
    every id, _ in before.catalog.editions {
      replacing.needs(after, number, id) == replacing.needs(before, number, id)
        and is_needed(after, number, id) == is_needed(before, number, id)
        and every other: CorrectionId {
          must_say_it_displaces(after, other, number, id)
            == must_say_it_displaces(before, other, number, id)
        }
    }
  } by {
    if before.corrections.has(number) {
      trace_is_exact(before.catalog, before.corrections[number], id)
      trace_is_exact(after.catalog, after.corrections[number], id)
      replacing_claims.later_editions_displace_nothing(before, after, first, number, id)
    }
  }

  prove every _, buyer in before.buyers {
    if every bought in buyer.purchases { before.catalog.editions.has(bought.edition) } {
      every number: CorrectionId {
        has_copy_that_needs(after, number, buyer) == has_copy_that_needs(before, number, buyer)
          and every other: CorrectionId {
            may_knit_by_reversal(after, buyer, number, other)
              == may_knit_by_reversal(before, buyer, number, other)
          }
      }
    }
  }
}

// Whether `id` is "Fixed" for one correction, and stands with every other as `source` did.
// links.stet refuses a book in which something was seen or guessed of an edition that isn't there
// yet.
pub spec fn fixes_just(
  before: Book,
  after: Book,
  fixed: CorrectionId,
  source: EditionId,
  id: EditionId,
) -> Bool {
  every number, was in before.corrections {
    if was.finding_in(id) is none and not was.guessed.has(id) {
      standing(after.catalog, after.corrections[number], id)
        == if number == fixed { Standing.fixed } else { standing(before.catalog, was, source) }
    }
  }
}

pub proof fn copy_stands_like_its_source(
  reissue: Reissue,
  catalog: Catalog,
  correction: Correction,
  source: EditionId,
  id: EditionId,
) {
  require catalog.editions.has(source) and catalog.editions.has(id)
  require follows(reissue, source, catalog.editions[source], catalog.editions[id])
  claim if correction.finding_in(id) is none and not correction.guessed.has(id) {
    standing(catalog, correction, id) == standing(catalog, correction, source)
  }

  claim if correction.finding_in(id) == :is_right
      and standing(catalog, correction, source) == :faulty {
    standing(catalog, correction, id) == :fixed
  }

  prove every part: Part { catalog.prints(id, part) == catalog.prints(source, part) }
}

pub proof fn reissue_fixes_just_one(
  reissue: Reissue,
  before: Book,
  after: Book,
  fixed: CorrectionId,
  first: Int,
  id: EditionId,
) {
  spec count = reissue.ticked.size

  require first <= Int(id) < first + count
    and every other, _ in before.catalog.editions { Int(other) < first }
  require adds_editions(reissue, before.catalog, after.catalog, first, count)
  require only_marks(before, after, fixed, first, count) and keeps_standings(before, after)

  spec source = reissue.ticked[Int(id) - first]

  require before.corrections.has(fixed)
    and has_mistake(before.catalog, before.corrections[fixed], source)

  claim fixes_just(before, after, fixed, source, id)

  trace_is_exact(before.catalog, before.corrections[fixed], source)
  prove identical(after.catalog.editions.get(source), before.catalog.editions.get(source))
  prove every number, was in before.corrections {
    if was.finding_in(id) is none and not was.guessed.has(id) {
      standing(after.catalog, after.corrections[number], id)
        == if number == fixed { Standing.fixed } else { standing(before.catalog, was, source) }
    }
  } by {
    copy_stands_like_its_source(reissue, after.catalog, after.corrections[number], source, id)
  }
}

// Whether the title of `was` has an edition from `first` on, which is at least as late.
pub spec fn has_successor(after: Catalog, first: Int, was: Edition) -> Bool {
  any id, now in after.editions {
    Int(id) >= first and title_of(now) == title_of(was) and was.published <= now.published
  }
}
