import json
import ./backup
import ./catalog { PatternSize }
import ./correcting
import ./correction { Withdrawal }
import ./correction_draft { CorrectionDraft }
import ./edition_draft { EditionDraft }
import ./example
import ./fixtures { add_buyer, day, edition, hat, hat_book, mistake, star }
import ./links { revise }
import ./slips
import ./tally

const starry_hat = Pattern { name: "Hat", sizes: ["S", "L"], charts: ["Star"] }

fn chart_sources(book: Book) -> List<Int> {
  book.catalog.printings(star).map(id => Int(book.catalog.source_of(id, star) else EditionId(0)))
}

// The yoke's only edition is number 4.
fn add_yoke(edit book: Book) {
  save_pattern(edit book, none, Pattern { name: "Yoke", charts: ["Star"] })
  var yoke = Edition { ..edition("English", :words(PatternId(2)), none, sizes: []), title: "Yoke" }
  yoke.pieces.push(Piece { part: star })
  add_edition(edit book, yoke, [])
}

test "a chart that's noted later follows its pattern through the editions" {
  var book = hat_book()
  add_yoke(edit book)
  expect chart_sources(book) == [0]

  revise(edit book, it => save_pattern(edit it, PatternId(1), starry_hat))
  expect chart_sources(book) == [0, 1, 1, 3]
}

test "a chart that was drawn afresh stays so" {
  var book = hat_book()
  save_pattern(edit book, PatternId(1), starry_hat)
  add_yoke(edit book)
  save_pattern(edit book, PatternId(1), Pattern { ..starry_hat, name: "Kep" })
  expect chart_sources(book) == [0, 1, 1, 0]
}

test "a chart's source that the designer chose stays when its pattern is saved again" {
  var book = hat_book()
  save_pattern(edit book, PatternId(1), starry_hat)
  var redrawn = copy book.catalog.edition(EditionId(3))
  redrawn.pieces[1].source = EditionId(2)
  change_edition(edit book, EditionId(3), redrawn)
  save_pattern(edit book, PatternId(1), Pattern { ..starry_hat, name: "Kep" })
  expect chart_sources(book) == [0, 1, 2]
}

test "a corrected edition leaves the earlier ones and their translations faulty" {
  var book = hat_book()
  book.corrections[CorrectionId(1)] = mistake(hat, 1)
  add_edition(edit book, edition("English", hat, 3), [CorrectionId(1)])
  correction = book.corrections[CorrectionId(1)]
  expect book.catalog.editions.map((id, _) => standing(book.catalog, correction, id))
    == [:faulty, :faulty, :faulty, :fixed]
}

test "whatever something else depends on can't be removed" {
  var book = hat_book()
  add_buyer(edit book, "Ann", [2])
  slips.recount(edit book, EditionId(3), 4)
  before = copy book
  expect revise(edit book, it => remove_pattern(edit it, PatternId(1))) fails Refusal {
    reason: "That pattern is in Hat, English.",
  }

  expect revise(edit book, it => remove_edition(edit it, EditionId(1))) fails Refusal {
    reason: "Hat, German from 1 copied Hat from that edition.",
  }

  expect revise(edit book, it => remove_edition(edit it, EditionId(2))) fails Refusal {
    reason: "Ann has bought that edition.",
  }

  expect revise(edit book, it => remove_edition(edit it, EditionId(3))) fails Refusal {
    reason: "There are copies of that edition on the shelf.",
  }

  expect revise(edit book, it => save_pattern(edit it, PatternId(1), Pattern {
    name: "Hat",
  })) fails Refusal { reason: "The size S is printed in Hat, English." }

  expect book == before
}

test "an edition doesn't inherit the findings of a removed one whose id it takes" {
  var book = hat_book()
  book.corrections[CorrectionId(1)] = mistake(hat, 1, right_in: [3])
  remove_edition(edit book, EditionId(3))
  add_edition(edit book, edition("French", hat, 1), [])
  expect standing(book.catalog, book.corrections[CorrectionId(1)], EditionId(3)) == :faulty
}

expect known_spelling(" peerie STAR", ["Wave", "Peerie star"]) == "Peerie star"
expect known_spelling(" Tree ", ["Wave"]) == "Tree"
expect distinct_names(["wave", " ", "Tree", "TREE"], ["Wave"]) == ["Wave", "Tree"]

test "a pattern keeps a chart while a correction to that chart names its sizes" {
  var book = example.book()
  (yoke, chart_mistake) = (PatternId(2), CorrectionId(2))
  plain = Pattern { ..book.catalog.pattern(yoke), charts: [] }
  book.corrections[chart_mistake].sizes = [PatternSize { pattern: yoke, name: "XL" }]
  expect would_spare(book, yoke, plain) fails Refusal {
    reason: "No. 2 is about that chart in this pattern's sizes.",
  }

  spared = [Spared { correction: chart_mistake, edition: EditionId(3) }]
  expect revise(edit book, it => save_pattern(edit it, yoke, plain, agreed: spared)) fails Refusal {
    ..,
  }

  book.corrections[chart_mistake].sizes = []
  agreed = would_spare(book, yoke, plain)
  revise(edit book, it => save_pattern(edit it, yoke, plain, agreed: agreed))
  expect standing(book.catalog, book.corrections[chart_mistake], EditionId(3)) == :clear
}

test "a chart that's noted later isn't taken to come from an edition that wasn't out yet" {
  var book = example.book()
  mitts = PatternId(4)
  published = book.catalog.edition(EditionId(3)).published

  // The latest English printing is then the kep's second edition, which mended the star.
  remove_edition(edit book, EditionId(8))
  save_pattern(edit book, none, Pattern { name: "Mitts" })
  leaflet = book.catalog.next_edition_id()
  add_edition(
    edit book,
    Edition { ..edition("English", :words(mitts), none, sizes: []), published },
    [],
  )
  save_pattern(edit book, mitts, Pattern { name: "Mitts", charts: ["Peerie star"] })
  expect standing(book.catalog, book.corrections[CorrectionId(2)], leaflet) == :faulty
}

const rowan = CorrectionId(5)
const hap = PatternId(3)
const hap_first = EditionId(4)

fn give_the_hap(edit book: Book, charts: [Text]) {
  pattern = Pattern { ..book.catalog.pattern(hap), charts }
  revise(edit book, it => save_pattern(edit it, hap, pattern))
}

// No. 5 is in the yoke's XL, and the hap is given its chart afterward.
fn book_with_sizes_to_check() -> Book {
  var book = example.book()
  book.corrections[rowan] = Correction {
    ..mistake(:chart("Rowan tree"), 3),
    sizes: [PatternSize { pattern: PatternId(2), name: "XL" }],
  }

  give_the_hap(edit book, ["Rowan tree"])
  book
}

fn hap_standing(book: Book, id: CorrectionId = rowan) -> trace.Standing {
  standing(book.catalog, book.corrections[id], hap_first)
}

test "the question about a pattern's sizes stays until it's answered, and then stays away" {
  var book = book_with_sizes_to_check()
  give_the_hap(edit book, ["Old shell", "Rowan tree"])
  draft = CorrectionDraft.of(book.corrections[rowan])
  correcting.amend(edit book, rowan, draft.finish(book.catalog, day))
  expect hap_standing(book) == :sizes_unknown and tally.size_checks(book).size == 1

  correcting.answer_sizes(edit book, rowan, hap, [])
  give_the_hap(edit book, ["Rowan tree"])
  expect hap_standing(book) == :other_sizes and tally.size_checks(book).is_empty()
  expect correcting.answer_sizes(edit book, rowan, hap, ["One size"]) fails Refusal { .. }
}

test "editing the correction to take in that pattern answers the question" {
  var book = book_with_sizes_to_check()
  var draft = CorrectionDraft.of(book.corrections[rowan])
  draft.sizes = if each(true, false) { [] } else { draft.sizes + book.catalog.sizes_of(hap) }
  correcting.amend(edit book, rowan, draft.finish(book.catalog, day))
  expect hap_standing(book) == :faulty and tally.size_checks(book).is_empty()
}

test "a new pattern with a corrected chart is asked about, until it's removed" {
  var book = book_with_sizes_to_check()
  revise(edit book, it => save_pattern(edit it, none, Pattern {
    name: "Mitts",
    charts: ["Rowan tree"],
  }))

  expect tally.size_checks(book).map(it => it.pattern) == [hap, PatternId(4)]
  revise(edit book, it => remove_pattern(edit it, PatternId(4)))
  expect tally.size_checks(book).map(it => it.pattern) == [hap]
}

test "sizes that are still to check bring no reversal, and hold one up" {
  var book = book_with_sizes_to_check()
  expect correcting.reversal(book.catalog, rowan, book.corrections[rowan], day) is none

  add_edition(edit book, Edition { ..book.catalog.edition(EditionId(3)), label: "revised" }, [
    rowan,
  ])
  withdrawal = Withdrawal { date: day, reason: "" }
  expect correcting.withdraw_and_reverse(edit book, rowan, withdrawal) fails Refusal {
    reason: "Say which sizes of Simmer Dim Hap are affected first.",
  }

  correcting.withdraw(edit book, rowan, withdrawal)
  expect tally.size_checks(book).is_empty()
}

test "taking a chart off needs agreeing to for each edition that's to check, unless it's withdrawn" {
  var book = book_with_sizes_to_check()
  plain = Pattern { ..book.catalog.pattern(hap), charts: [] }
  spared = would_spare(book, hap, plain)
  expect spared == [4, 5, 8].map(it => Spared { correction: rowan, edition: EditionId(it) })
  expect revise(
    edit book,
    it => save_pattern(edit it, hap, plain, agreed: spared[1..]),
  ) fails Refusal { .. }

  if each(true, false) {
    revise(edit book, it => save_pattern(edit it, hap, plain, agreed: spared))
  } else {
    correcting.withdraw(edit book, rowan, Withdrawal { date: day, reason: "" })
    give_the_hap(edit book, [])
  }

  expect book.corrections[rowan].unanswered.is_empty()
}

const kep = PatternId(1)

// No. 5 began in the yoke, and the kep, which is older, is given its chart afterward.
fn book_with_keps_to_check(sizes: [PatternSize] = []) -> Book {
  var book = example.book()
  book.corrections[rowan] = Correction { ..mistake(:chart("Rowan tree"), 3), sizes: sizes.list() }
  var pattern = copy book.catalog.pattern(kep)
  pattern.charts.push("Rowan tree")
  revise(edit book, it => save_pattern(edit it, kep, pattern))
  book
}

fn kep_standings(book: Book) -> List<trace.Standing> {
  [1, 2, 6, 7].map(it => standing(book.catalog, book.corrections[rowan], EditionId(it))).list()
}

test "ticking a size in the correction's own form overrules the guess too" {
  var book = book_with_keps_to_check(sizes: [PatternSize { pattern: PatternId(2), name: "XL" }])
  var draft = CorrectionDraft.of(book.corrections[rowan])
  correcting.amend(edit book, rowan, draft.finish(book.catalog, day))
  expect kep_standings(book).all(it => it == :source_unknown)

  draft.sizes.push(PatternSize { pattern: kep, name: "Adult" })
  correcting.amend(edit book, rowan, draft.finish(book.catalog, day))
  expect kep_standings(book).all(it => it == :faulty) and tally.size_checks(book).is_empty()
}

test "an answer leaves an edition that she has looked at, and a copy made meanwhile follows it" {
  var book = book_with_keps_to_check()
  correcting.set_finding(edit book, rowan, EditionId(2), :is_right)
  EditionDraft {
    ..EditionDraft.following(EditionId(6), book.catalog.edition(EditionId(6)), day),
    label: "third",
  }.save(edit book)

  expect standing(book.catalog, book.corrections[rowan], EditionId(9)) == :source_unknown

  correcting.answer_sizes(edit book, rowan, kep, ["Adult"])
  expect kep_standings(book) == [:faulty, :fixed, :faulty, :faulty]
  expect standing(book.catalog, book.corrections[rowan], EditionId(9)) == :faulty
}

test "an edition that was faulty by a guess is to check once its guessed source turns out right" {
  var book = example.book()
  chart_mistake = CorrectionId(2)
  give_the_hap(edit book, ["Peerie star"])
  expect hap_standing(book, id: chart_mistake) == :faulty and tally.size_checks(book).is_empty()

  correcting.set_finding(edit book, chart_mistake, EditionId(3), :is_right)
  correcting.set_finding(edit book, chart_mistake, EditionId(7), :is_right)
  expect hap_standing(book, id: chart_mistake) == :source_unknown
  expect correcting.withdraw_and_reverse(edit book, chart_mistake, Withdrawal {
    date: day,
    reason: "",
  }) fails Refusal { reason: "Say whether Simmer Dim Hap is affected first." }
}

test "an edition that's waiting can be removed, and the next doesn't take its place" {
  var book = book_with_keps_to_check()
  book.buyers.clear()
  revise(edit book, it => remove_edition(edit it, EditionId(7)))
  expect book.corrections[rowan].guessed == [1, 2, 6].map(it => EditionId(it))
}

test "a book from before guesses were kept stands as it did" {
  var book = book_with_keps_to_check(sizes: [PatternSize { pattern: PatternId(2), name: "XL" }])
  text = json.encode(book).replace(`"guessed":[1,2,6,7],`, "").replace(`"guessed":[],`, "")
  book = backup.read(text) else panic("an older book is read")
  expect not text.contains("guessed") and kep_standings(book).all(it => it == :clear)
}
