import json
import ./backup
import ./catalog { Edition }
import ./correcting
import ./correction { Withdrawal }
import ./correction_draft { CorrectionDraft }
import ./edition_draft { EditionDraft }
import ./example
import ./fixtures { day, mistake }
import ./links { revise }
import ./publishing { add_edition, remove_edition, remove_pattern, save_pattern, would_spare }
import ./sparing { Spared }
import ./withdrawing

const rowan = CorrectionId(5)
const hap = PatternId(3)
const hap_first = EditionId(4)

fn give_the_hap(edit book: Book, charts: [Text]) {
  pattern = Pattern { ..book.catalog.pattern(hap), charts }
  revise(edit book, it => save_pattern(edit it, hap, pattern))
}

// No. 5 is in the yoke's XL, and the hap is given its chart afterward.
fn book_with_sizes_to_check() -> Book {
  var book = example.book()
  book.corrections[rowan] = Correction {
    ..mistake(:chart("Rowan tree"), 3),
    sizes: [PatternSize { pattern: PatternId(2), name: "XL" }],
  }

  give_the_hap(edit book, ["Rowan tree"])
  book
}

fn hap_standing(book: Book, id: CorrectionId = rowan) -> trace.Standing {
  standing(book.catalog, book.corrections[id], hap_first)
}

test "the question about a pattern's sizes stays until it's answered, and then stays away" {
  var book = book_with_sizes_to_check()
  give_the_hap(edit book, ["Old shell", "Rowan tree"])
  draft = CorrectionDraft.of(book.corrections[rowan])
  correcting.amend(edit book, rowan, draft.finish(book.catalog, day))
  expect hap_standing(book) == :sizes_unknown and open_in(book).size == 1

  answer(edit book, rowan, hap, :unaffected)
  give_the_hap(edit book, ["Rowan tree"])
  expect hap_standing(book) == :other_sizes and open_in(book).is_empty()
  expect answer(edit book, rowan, hap, :affected_in(["One size"])) fails Refusal { .. }
}

test "saying that the whole pattern is affected adds all of its sizes, or none to a correction in all" {
  yoke_sizes: List<PatternSize> = each([], [PatternSize { pattern: PatternId(2), name: "XL" }])
  var book = book_with_keps_to_check(sizes: yoke_sizes)
  answer(edit book, rowan, kep, :affected)
  expect kep_standings(book).all(it => it == :faulty) and open_in(book).is_empty()
  expect book.corrections[rowan].sizes
    == if yoke_sizes.is_empty() { [] } else { yoke_sizes + book.catalog.sizes_of(kep) }
}

test "editing the correction to take in that pattern answers the question" {
  var book = book_with_sizes_to_check()
  var draft = CorrectionDraft.of(book.corrections[rowan])
  draft.sizes = if each(true, false) { [] } else { draft.sizes + book.catalog.sizes_of(hap) }
  correcting.amend(edit book, rowan, draft.finish(book.catalog, day))
  expect hap_standing(book) == :faulty and open_in(book).is_empty()
}

test "a new pattern with a corrected chart is asked about, until it's removed" {
  var book = book_with_sizes_to_check()
  revise(edit book, it => save_pattern(edit it, none, Pattern {
    name: "Mitts",
    charts: ["Rowan tree"],
  }))

  expect open_in(book).map(it => it.pattern) == [hap, PatternId(4)]
  revise(edit book, it => remove_pattern(edit it, PatternId(4)))
  expect open_in(book).map(it => it.pattern) == [hap]
}

test "sizes that are still to check bring no reversal, and hold one up" {
  var book = book_with_sizes_to_check()
  expect withdrawing.reversal(book.catalog, rowan, book.corrections[rowan], day) is none

  add_edition(edit book, Edition { ..book.catalog.edition(EditionId(3)), label: "revised" }, [
    rowan,
  ])
  withdrawal = Withdrawal { date: day, reason: "" }
  expect withdrawing.withdraw_and_reverse(edit book, rowan, withdrawal) fails Refusal {
    reason: "Say which sizes of Simmer Dim Hap are affected first.",
  }

  withdrawing.withdraw(edit book, rowan, withdrawal)
  expect open_in(book).is_empty()
}

test "taking a chart off needs agreeing to for each edition that's to check, unless it's withdrawn" {
  var book = book_with_sizes_to_check()
  plain = Pattern { ..book.catalog.pattern(hap), charts: [] }
  spared = would_spare(book, hap, plain)
  expect spared == [4, 5, 8].map(it => Spared { correction: rowan, edition: EditionId(it) })
  expect revise(
    edit book,
    it => save_pattern(edit it, hap, plain, agreed: spared[1..]),
  ) fails Refusal { .. }

  if each(true, false) {
    revise(edit book, it => save_pattern(edit it, hap, plain, agreed: spared))
  } else {
    withdrawing.withdraw(edit book, rowan, Withdrawal { date: day, reason: "" })
    give_the_hap(edit book, [])
  }

  expect book.corrections[rowan].unanswered.is_empty()
}

const kep = PatternId(1)

// No. 5 began in the yoke, and the kep, which is older, is given its chart afterward.
fn book_with_keps_to_check(sizes: [PatternSize] = []) -> Book {
  var book = example.book()
  book.corrections[rowan] = Correction { ..mistake(:chart("Rowan tree"), 3), sizes: sizes.list() }
  var pattern = copy book.catalog.pattern(kep)
  pattern.charts.push("Rowan tree")
  revise(edit book, it => save_pattern(edit it, kep, pattern))
  book
}

fn kep_standings(book: Book) -> List<trace.Standing> {
  [1, 2, 6, 7].map(it => standing(book.catalog, book.corrections[rowan], EditionId(it))).list()
}

test "ticking a size in the correction's own form overrules the guess too" {
  var book = book_with_keps_to_check(sizes: [PatternSize { pattern: PatternId(2), name: "XL" }])
  var draft = CorrectionDraft.of(book.corrections[rowan])
  correcting.amend(edit book, rowan, draft.finish(book.catalog, day))
  expect kep_standings(book).all(it => it == :source_unknown)

  draft.sizes.push(PatternSize { pattern: kep, name: "Adult" })
  correcting.amend(edit book, rowan, draft.finish(book.catalog, day))
  expect kep_standings(book).all(it => it == :faulty) and open_in(book).is_empty()
}

test "an answer leaves an edition that she has looked at, and a copy made meanwhile follows it" {
  var book = book_with_keps_to_check()
  correcting.set_finding(edit book, rowan, EditionId(2), :is_right)
  EditionDraft {
    ..EditionDraft.following(EditionId(6), book.catalog.edition(EditionId(6)), day),
    label: "third",
  }.save(edit book)

  expect standing(book.catalog, book.corrections[rowan], EditionId(9)) == :source_unknown

  answer(edit book, rowan, kep, :affected_in(["Adult"]))
  expect kep_standings(book) == [:faulty, :fixed, :faulty, :faulty]
  expect standing(book.catalog, book.corrections[rowan], EditionId(9)) == :faulty
}

test "an edition that was faulty by a guess is to check once its guessed source turns out right" {
  var book = example.book()
  chart_mistake = CorrectionId(2)
  give_the_hap(edit book, ["Peerie star"])
  expect hap_standing(book, id: chart_mistake) == :faulty and open_in(book).is_empty()

  correcting.set_finding(edit book, chart_mistake, EditionId(3), :is_right)
  correcting.set_finding(edit book, chart_mistake, EditionId(7), :is_right)
  expect hap_standing(book, id: chart_mistake) == :source_unknown
  expect withdrawing.withdraw_and_reverse(edit book, chart_mistake, Withdrawal {
    date: day,
    reason: "",
  }) fails Refusal { reason: "Say whether Simmer Dim Hap is affected first." }
}

test "an edition that's waiting can be removed, and the next doesn't take its place" {
  var book = book_with_keps_to_check()
  book.buyers.clear()
  revise(edit book, it => remove_edition(edit it, EditionId(7)))
  expect book.corrections[rowan].guessed == [1, 2, 6].map(it => EditionId(it))
}

test "a book from before guesses were kept stands as it did" {
  var book = book_with_keps_to_check(sizes: [PatternSize { pattern: PatternId(2), name: "XL" }])
  text = json.encode(book).replace(`"guessed":[1,2,6,7],`, "").replace(`"guessed":[],`, "")
  book = backup.read(text) else panic("an older book is read")
  expect not text.contains("guessed") and kep_standings(book).all(it => it == :clear)
}
