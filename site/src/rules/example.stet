// The book that a first visit shows. It's made up, and has one of everything that can happen.
import email { Email }
import time { Date }
import ./book { Book }
import ./buyer { Buyer, News, Purchase, Telling }
import ./catalog { Catalog, Edition, EditionId, Part, Pattern, PatternId, PatternSize, Piece }
import ./correction { Correction, CorrectionId, Withdrawal, Wording }
import ./publishing
import ./shelf { Shelf }

const kep = PatternId(1)
const yoke = PatternId(2)
const hap = PatternId(3)

const kep_first = EditionId(1)
const kep_german = EditionId(2)
const yoke_first = EditionId(3)
const hap_first = EditionId(4)
const collection = EditionId(5)
const kep_second = EditionId(6)
const kep_norwegian = EditionId(7)
const reprint = EditionId(8)

const crown = CorrectionId(1)
const star = CorrectionId(2)
const sleeve = CorrectionId(3)
const border = CorrectionId(4)

pub fn book() -> Book {
  var example = Book { designer: "Ishbel Leask", is_example: true, catalog: catalog() }
  add_corrections(edit example)
  add_buyers(edit example)
  example.shelves[kep_first] = Shelf { slipped: 4, slip: [crown] }
  example.shelves[yoke_first] = Shelf { slipped: 9, slip: [star, sleeve] }
  example.shelves[kep_second] = Shelf { bare: 20 }
  example.shelves[reprint] = Shelf { bare: 6 }
  example
}

fn catalog() -> Catalog {
  var it = Catalog {}
  it.patterns[kep] = Pattern {
    name: "Voe Kep",
    sizes: ["Child", "Adult", "Large"],
    charts: ["Peerie star", "Crown wheel"],
  }

  it.patterns[yoke] = Pattern {
    name: "Gruting Yoke",
    sizes: ["S", "M", "L", "XL"],
    charts: ["Peerie star", "Rowan tree"],
  }

  it.patterns[hap] = Pattern { name: "Simmer Dim Hap", sizes: ["One size"], charts: ["Old shell"] }

  publish(edit it, "Voe Kep", "first edition", "2023-03-14", [(kep, none)])
  publish(
    edit it,
    "Voe-Mütze",
    "German edition",
    "2023-10-02",
    [(kep, kep_first)],
    language: "German",
  )
  publish(edit it, "Gruting Yoke", "first edition", "2024-02-20", [(yoke, none)])
  publish(edit it, "Simmer Dim Hap", "first edition", "2024-06-21", [(hap, none)])
  publish(
    edit it,
    "Westside Collection",
    "first printing",
    "2024-09-28",
    [(kep, kep_first), (yoke, yoke_first), (hap, hap_first)],
    without: "XL",
  )
  publish(edit it, "Voe Kep", "second edition", "2025-04-07", [(kep, kep_first)])
  publish(
    edit it,
    "Voe-lue",
    "Norwegian edition",
    "2025-09-15",
    [(kep, kep_second)],
    language: "Norwegian",
  )
  publish(
    edit it,
    "Westside Collection",
    "reprint",
    "2026-03-02",
    [(kep, collection), (yoke, collection), (hap, collection)],
    without: "XL",
  )
  it
}

fn publish(
  edit catalog: Catalog,
  title: Str,
  label: Str,
  published: Str,
  contents: List<(PatternId, EditionId?)>,
  language: Str = "English",
  without: Str = "",
) {
  id = catalog.next_edition_id()
  patterns = contents.map(((pattern, _)) => pattern)
  var edition = Edition {
    title,
    label,
    language,
    published: day(published),
    pieces: contents.map(((pattern, source)) => Piece { part: :words(pattern), source }),
    sizes: patterns.flat_map(pattern => catalog.sizes_of(pattern)).filter(it => it.name != without),
  }

  for name in catalog.charts_of(patterns) {
    part = Part.chart(name)
    edition.pieces.push(Piece {
      part,
      source: publishing.likely_source(catalog, id, edition, part),
    })
  }

  // allow(slow-guard): There are eight editions.
  catalog.editions[id] = edition
}

fn add_corrections(edit example: Book) {
  example.corrections[crown] = Correction {
    part: :words(kep),
    sizes: ["Adult", "Large"].map(name => PatternSize { pattern: kep, name }),
    origin: kep_first,
    findings: Map.of([kep_second, kep_norwegian, reprint], id => (id, :is_right)),
    wording: Wording {
      place: "Crown, round 1",
      wrong: "(K10, k2tog) to end. 144 sts.",
      right: "(K12, k2tog) to end. 156 sts.",
    },
    translations: Map.of_pairs([
      (
        "German",
        Wording {
          place: "Krone, Runde 1",
          wrong: "(10 M re, 2 M re zus) bis Rd-Ende. 144 M.",
          right: "(12 M re, 2 M re zus) bis Rd-Ende. 156 M.",
        },
      ),
    ]),
    recorded: day("2025-02-11"),
  }

  example.corrections[star] = Correction {
    part: :chart("Peerie star"),
    origin: kep_first,
    findings: Map.of([kep_second], id => (id, :is_right)),
    wording: Wording { place: "Row 7, stitch 4", wrong: "Moorit", right: "Shetland white" },
    recorded: day("2026-10-19"),
  }

  example.corrections[sleeve] = Correction {
    part: :words(yoke),
    sizes: [PatternSize { pattern: yoke, name: "XL" }],
    origin: yoke_first,
    wording: Wording { place: "Sleeve cuff", wrong: "Cast on 62 sts.", right: "Cast on 64 sts." },
    recorded: day("2026-11-03"),
  }

  example.corrections[border] = Correction {
    part: :words(hap),
    origin: hap_first,
    wording: Wording {
      place: "Border, pick-up round",
      wrong: "Pick up 108 sts along each side.",
      right: "Pick up 106 sts along each side.",
    },
    recorded: day("2026-11-24"),
    withdrawal: Withdrawal {
      date: day("2026-12-14"),
      reason: "I miscounted. The six shells need all 108 stitches.",
    },
  }
}

fn add_buyers(edit example: Book) {
  add_buyer(edit example, "Morag Tulloch", [kep_first, collection], heard: [border])
  add_buyer(edit example, "Annika Vogel", [kep_german, kep_first])
  add_buyer(edit example, "Callum Isbister", [yoke_first])
  add_buyer(edit example, "Priya Nair", [kep_first], heard: [crown])
  add_buyer(edit example, "Solveig Haugen", [kep_norwegian])
  add_buyer(edit example, "Hazel Mouat", [hap_first], heard: [border])
  add_buyer(edit example, "Ruth Okafor", [kep_second])
  add_buyer(edit example, "Jonas Brandt", [kep_german], heard: [crown, star])
  add_buyer(edit example, "Elspeth Jamieson", [reprint])
  add_buyer(edit example, "Tomoko Sato", [yoke_first, hap_first], heard: [star, sleeve])
}

// Each copy was bought a few weeks after it came out.
fn add_buyer(edit example: Book, name: Str, editions: [EditionId], heard: [CorrectionId] = []) {
  var buyer = Buyer(name)
  for edition in editions {
    date = example.catalog.edition(edition).published.plus_days(3 * name.size)
      else panic("that's a date")
    buyer.purchases.push(Purchase {
      edition,
      format: if edition == collection { :print } else { :download },
      date,
    })
  }

  for id in heard {
    buyer.hear([News.correction(id)], Telling {
      date: example.corrections[id].recorded,
      channel: :notice,
    })
  }

  address = "{name.lower_ascii().replace(" ", ".")}@example.com"
  example.buyers[Email.read(address) else panic("that's an address")] = buyer
}

fn day(text: Str) -> Date { Date.parse(text) else panic("that's a date") }
