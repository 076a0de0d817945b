import ./catalog { PatternSize }
import ./example
import ./fixtures { add_buyer, edition, hat, hat_book, mistake, star }
import ./links { revise }
import ./slips

const starry_hat = Pattern { name: "Hat", sizes: ["S", "L"], charts: ["Star"] }

fn chart_sources(book: Book) -> List<Int> {
  book.catalog.printings(star).map(id => Int(book.catalog.source_of(id, star) else EditionId(0)))
}

// The yoke's only edition is number 4.
fn add_yoke(edit book: Book) {
  save_pattern(edit book, none, Pattern { name: "Yoke", charts: ["Star"] })
  var yoke = Edition { ..edition("English", :words(PatternId(2)), none, sizes: []), title: "Yoke" }
  yoke.pieces.push(Piece { part: star })
  add_edition(edit book, yoke, [])
}

test "a chart that's noted later follows its pattern through the editions" {
  var book = hat_book()
  add_yoke(edit book)
  expect chart_sources(book) == [0]

  revise(edit book, it => save_pattern(edit it, PatternId(1), starry_hat))
  expect chart_sources(book) == [0, 1, 1, 3]
}

test "a chart that was drawn afresh stays so" {
  var book = hat_book()
  save_pattern(edit book, PatternId(1), starry_hat)
  add_yoke(edit book)
  save_pattern(edit book, PatternId(1), Pattern { ..starry_hat, name: "Kep" })
  expect chart_sources(book) == [0, 1, 1, 0]
}

test "a chart's source that the designer chose stays when its pattern is saved again" {
  var book = hat_book()
  save_pattern(edit book, PatternId(1), starry_hat)
  var redrawn = copy book.catalog.edition(EditionId(3))
  redrawn.pieces[1].source = EditionId(2)
  change_edition(edit book, EditionId(3), redrawn)
  save_pattern(edit book, PatternId(1), Pattern { ..starry_hat, name: "Kep" })
  expect chart_sources(book) == [0, 1, 2]
}

test "a corrected edition leaves the earlier ones and their translations faulty" {
  var book = hat_book()
  book.corrections[CorrectionId(1)] = mistake(hat, 1)
  add_edition(edit book, edition("English", hat, 3), [CorrectionId(1)])
  correction = book.corrections[CorrectionId(1)]
  expect book.catalog.editions.map((id, _) => standing(book.catalog, correction, id))
    == [:faulty, :faulty, :faulty, :fixed]
}

test "whatever something else depends on can't be removed" {
  var book = hat_book()
  add_buyer(edit book, "Ann", [2])
  slips.recount(edit book, EditionId(3), 4)
  before = copy book
  expect revise(edit book, it => remove_pattern(edit it, PatternId(1))) fails Refusal {
    reason: "That pattern is in Hat, English.",
  }

  expect revise(edit book, it => remove_edition(edit it, EditionId(1))) fails Refusal {
    reason: "Hat, German from 1 copied Hat from that edition.",
  }

  expect revise(edit book, it => remove_edition(edit it, EditionId(2))) fails Refusal {
    reason: "Ann has bought that edition.",
  }

  expect revise(edit book, it => remove_edition(edit it, EditionId(3))) fails Refusal {
    reason: "There are copies of that edition on the shelf.",
  }

  expect revise(edit book, it => save_pattern(edit it, PatternId(1), Pattern {
    name: "Hat",
  })) fails Refusal { reason: "The size S is printed in Hat, English." }

  expect book == before
}

test "an edition doesn't inherit the findings of a removed one whose id it takes" {
  var book = hat_book()
  book.corrections[CorrectionId(1)] = mistake(hat, 1, right_in: [3])
  remove_edition(edit book, EditionId(3))
  add_edition(edit book, edition("French", hat, 1), [])
  expect standing(book.catalog, book.corrections[CorrectionId(1)], EditionId(3)) == :faulty
}

test "a pattern keeps a chart while a correction to that chart names its sizes" {
  var book = example.book()
  (yoke, chart_mistake) = (PatternId(2), CorrectionId(2))
  plain = Pattern { ..book.catalog.pattern(yoke), charts: [] }
  book.corrections[chart_mistake].sizes = [PatternSize { pattern: yoke, name: "XL" }]
  expect would_spare(book, yoke, plain) fails Refusal {
    reason: "No. 2 is about that chart in this pattern's sizes.",
  }

  spared = [Spared { correction: chart_mistake, edition: EditionId(3) }]
  expect revise(edit book, it => save_pattern(edit it, yoke, plain, agreed: spared)) fails Refusal {
    ..,
  }

  book.corrections[chart_mistake].sizes = []
  agreed = would_spare(book, yoke, plain)
  revise(edit book, it => save_pattern(edit it, yoke, plain, agreed: agreed))
  expect standing(book.catalog, book.corrections[chart_mistake], EditionId(3)) == :clear
}

test "a chart that's noted later isn't taken to come from an edition that wasn't out yet" {
  var book = example.book()
  mitts = PatternId(4)
  published = book.catalog.edition(EditionId(3)).published

  // The latest English printing is then the kep's second edition, which mended the star.
  remove_edition(edit book, EditionId(8))
  save_pattern(edit book, none, Pattern { name: "Mitts" })
  leaflet = book.catalog.next_edition_id()
  add_edition(
    edit book,
    Edition { ..edition("English", :words(mitts), none, sizes: []), published },
    [],
  )
  save_pattern(edit book, mitts, Pattern { name: "Mitts", charts: ["Peerie star"] })
  expect standing(book.catalog, book.corrections[CorrectionId(2)], leaflet) == :faulty
}
