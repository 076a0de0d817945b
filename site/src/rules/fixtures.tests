// Small books, and the steps that several tests of the rules take.
import email { Email }
import time { Date }
import ./book { Book }
import ./buyer { Buyer, Format, Purchase }
import ./catalog { Catalog, Edition, EditionId, Part, Pattern, PatternId, PatternSize, Piece }
import ./correction { Correction, Wording }
import ./letters { Letter }
import ./notices
import ./outbox
import ./product { Link, Target }
import ./shop_file { Line }
import ./shop_rows { Answers }
import ./trace { Standing, standing }

pub const hat = Part.words(PatternId(1))
pub const star = Part.chart("Star")
pub const day = Date.of(2026, 1, 1) else panic("that's a date")

pub fn size(name: Str) -> PatternSize { PatternSize { pattern: PatternId(1), name } }

pub fn edition(language: Str, part: Part, source: Int?, sizes: [Str] = ["S", "L"]) -> Edition {
  Edition {
    title: "Hat",
    label: if source is some(number) { "{language} from {number}" } else { language },
    language,
    published: day,
    pieces: [Piece { part, source: source.map(number => EditionId(number)) }],
    sizes: sizes.map(size),
  }
}

// The editions are numbered from 1.
pub fn catalog_of(editions: [Edition]) -> Catalog {
  var catalog = Catalog {}
  catalog.patterns[PatternId(1)] = Pattern { name: "Hat", sizes: ["S", "L"] }
  for index, each_edition in editions { catalog.editions[EditionId(index + 1)] = each_edition }
  catalog
}

pub fn mistake(part: Part, origin: Int, right_in: [Int] = []) -> Correction {
  Correction {
    part,
    origin: EditionId(origin),
    findings: Map.of(right_in, number => (EditionId(number), :is_right)),
    wording: Wording { place: "Brim", wrong: "96", right: "98" },
    recorded: day,
  }
}

// A hat in its first edition (1), in German (2), and in a second English edition (3).
pub fn hat_book() -> Book {
  catalog = catalog_of([
    edition("English", hat, none),
    edition("German", hat, 1),
    edition("English", hat, 1),
  ])
  Book { catalog }
}

pub fn address(name: Str) -> Email {
  Email.read("{name}@example.com") else panic("that's an address")
}

pub fn add_buyer(edit book: Book, name: Str, editions: [Int]) {
  var buyer = Buyer(name)
  for number in editions {
    buyer.purchases.push(Purchase { edition: EditionId(number), format: :download, date: day })
  }

  book.buyers[address(name)] = buyer
}

pub fn standings(catalog: Catalog, correction: Correction) -> List<Standing> {
  catalog.editions.map((id, _) => standing(catalog, correction, id))
}

// As the mail merge does.
pub fn download(edit book: Book) {
  outbox.add(edit book, outbox.of_letters(book, notices.drafts(book)))
}

pub fn send_all(edit book: Book) { outbox.mark_letters(edit book, notices.drafts(book), day) }

pub fn letter_to(book: Book, name: Str) -> Letter {
  notice = notices.drafts(book).first_where(it => it.to == address(name)) else panic("no notice")
  letters.letter(book, notice)
}

// The rows of a shop's export, which may leave out their last cells.
pub fn lines_of(rows: [Str]) -> List<Line> {
  file = shop_file.read("Date,Product,Email,Status,Name\n{rows.join("\n")}")
  file.lines(shop_file.guess_columns(file.header))
}

pub fn linking(name: Str, target: Target?, format: Format = :download) -> Answers {
  var answers = Answers {}
  answers.links[name] = Link { target, format }
  answers
}
