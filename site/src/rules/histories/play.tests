// Plays a history in both the real book and the model, and compares them after each step.
import ../book { Book }
import ../catalog { EditionId, Pattern }
import ../edition_draft { EditionDraft }
import ../fixtures { address, day, hat_book }
import ../letters
import ../links { revise }
import ../notices
import ../pattern_questions
import ../publishing
import ../reissuing
import ../slips
import ../tally
import ../trace
import ./book_steps { pattern_of }
import ./model { Model, Printed, range_of }
import ./model_steps
import ./steps { Garment, Person, Section, Step }

// The hat's three editions, and then the yoke, which takes the star from the hat's latest.
fn first_editions() -> (Book, Model) {
  var book = hat_book()
  hat = Pattern { name: "Hat", sizes: ["S", "L"], charts: ["Star", "Tree"] }
  publishing.save_pattern(edit book, pattern_of(:hat), hat)
  publishing.save_pattern(edit book, none, Pattern { ..hat, name: "Yoke", charts: ["Star"] })

  var yoke = EditionDraft { title: "Yoke", label: "first", published: day }
  yoke.toggle_pattern(book.catalog, pattern_of(:yoke))
  yoke.save(edit book)

  (
    book,
    Model {
      editions: [
        first_edition(:hat, none, none),
        Printed { ..first_edition(:hat, 0, 0), is_german: true },
        first_edition(:hat, 0, 0),
        first_edition(:yoke, none, 2),
      ],
    },
  )
}

fn first_edition(garment: Garment, words: Int?, chart: Int?) -> Printed {
  var sources = Map.of_pairs([(Section.words(garment), words), (Section.star, chart)])
  if garment == :hat { sources[:tree] = chart }
  Printed { title: if garment == :hat { "Hat" } else { "Yoke" }, sources }
}

fn compare(book: Book, model: Model) {
  editions = range_of(model.editions)
  expect book.corrections.size == model.mistakes.size
  expect book.catalog.editions.size == editions.size
  for id, correction in book.corrections {
    number = Int(id) - 1
    expect editions.map(it => trace.standing(book.catalog, correction, EditionId(it + 1)))
      == editions.map(it => model.standing(number, it))
    expect tally.checks(book).filter(it => it.correction == id).map(it => Int(it.edition) - 1)
      == model.questions(number)
    expect reissuing.candidates(book.catalog, correction).map(it => Int(it) - 1)
      == model.to_reissue(number)
    expect pattern_questions.open_in(book).count(it => it.correction == id)
      == if model.asks_about_yoke(number) { 1 } else { 0 }
  }

  drafts = notices.drafts(book)
  for person in Person.all {
    theirs = drafts.filter(it => it.to == address(person.name))
    expect theirs.flat_map(it => it.items) == model.owed(person)
    for entry in theirs.flat_map(it => letters.letter(book, it).entries) {
      number = Int(entry.id) - 1
      faulty = model.owned(person).filter(it => model.needs(number, it))
      is_follow_up = entry.kind == :follow_up
      is_reminder =
        not is_follow_up and (faulty.is_empty() or model.knows(person, :correction(entry.id)))
      named = if is_reminder { model.overruled(person, number) } else { faulty }
      quotes = named.map(it => {
        words = model.quoted(number, it, is_follow_up, except: model.left_out(number, it))
        (book.catalog.edition(EditionId(it + 1)).name(), words)
      })

      // Copies that are quoted alike are named together.
      expect (entry.kind == :reminder) == is_reminder
      expect entry.versions
          .flat_map(it => it.copies.map(name => (name, copy it.wording.wrong)))
          .sorted()
        == quotes.sorted()
      expect entry.versions.size > 1 or entry.versions[0].copies == quotes.map(it => it.0)
      expect entry.replaced_by.map(id => Int(id) - 1)
        == model.replacements(Int(entry.id) - 1, model.owned(person))
    }
  }

  expect tally.faulty_holders(book)
    == Person.all.count(person => model.owned(person).any(it => not model.errata(it).is_empty()))
  expect tally.copies_to_open(book) == editions.sum(number => {
    model.editions[number].shelf.count(inside => inside != model.errata(number))
  })

  for number in editions {
    expect slips.slip_for(book, EditionId(number + 1)).map(id => Int(id) - 1)
      == model.errata(number)
  }
}

// These leave a slip on the shelf, a faulty copy sold, and a translation to check.
const opening: List<Step> = [
  :find(:words(:hat), 0, none, none),
  :restock(0),
  :tuck_slips(0),
  :sell(:ann, 1, false),
  :find(:star, 0, none, none),
  :mark(1, 2, :is_right),
  :publish(:collection(2, 0), true, true, none),
]

pub fn play(steps: [Step]) -> Book {
  var (book, model) = first_editions()
  for step in opening + steps.list() {
    revise(edit book, it => book_steps.take_step(edit it, step))
    model_steps.take_step(edit model, step)
    compare(book, model)
  }

  book
}
