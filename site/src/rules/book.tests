// Plays out a designer's working life at random, beside a plain model of it.
import json
import ./backup
import ./buyer { News }
import ./catalog { Edition, PatternId }
import ./correcting
import ./correction { Withdrawal }
import ./example
import ./fixtures { address, day, edition, hat, hat_book, mistake, size }
import ./letters
import ./links { revise }
import ./notices
import ./publishing
import ./sales { Sale }
import ./slips
import ./tally

// A pick chooses among whatever there is so far.
type Pick = Int where 0 <= it <= 7
type Person = ann | bo

type Step =
  | publish(source: Pick, is_german: Bool, has_large: Bool, fix: Pick?)
  | find(origin: Pick, is_large_only: Bool)
  | withdraw(Pick)
  | sell(Person, Pick, from_shelf: Bool)
  | restock(Pick)
  | tuck_slips(Pick)
  | send(Person)

// The model has no tracing. Each edition just lists the mistakes on its pages, and each copy on the
// shelf the slip that's inside it. Editions and mistakes are counted from 0.
data Printed {
  source: Int?,
  has_large: Bool,
  mistakes: List<Int> = [],
  shelf: List<List<Int>> = [],
}

data Mistake { is_large_only: Bool, is_withdrawn: Bool = false }

data Model {
  editions: List<Printed>,
  mistakes: List<Mistake> = [],
  sold: List<(Person, Int)> = [],
  told: List<(Person, News)> = [],
}

fn Model.errata(self, edition: Int) -> List<Int> {
  printed = @editions[edition]
  printed.mistakes.filter(
    it => not @mistakes[it].is_withdrawn and (printed.has_large or not @mistakes[it].is_large_only)
  )
}

fn Model.owed(self, person: Person) -> List<News> {
  var items = List<News>()
  for number, it in @mistakes {
    id = CorrectionId(number + 1)
    is_held = @sold.any(((who, bought)) => who == person and @errata(bought).has(number))
    if is_held { items.push(:correction(id)) }
    if it.is_withdrawn and @told.has((person, :correction(id))) { items.push(:withdrawal(id)) }
  }

  items.filter(news => not @told.has((person, news)))
}

fn Model.take_step(edit self, step: Step) {
  count = @editions.size
  match step {
    :publish(source, _, has_large, fix) => {
      mistakes = @editions[source % count].mistakes.filter(it => it != fix)
      @editions.push(Printed { source: source % count, has_large, mistakes })
    }
    :find(origin, is_large_only) => {
      var reached = List<Int>()
      for number, edit printed in @editions {
        if number == origin % count or reached.has(printed.source else -1) {
          reached.push(number)
          printed.mistakes.push(@mistakes.size)
        }
      }

      @mistakes.push(Mistake { is_large_only })
    }
    :withdraw(pick) => if pick < @mistakes.size { @mistakes[pick].is_withdrawn = true }
    :sell(person, pick, from_shelf) => {
      @sold.push((person, pick % count))
      if from_shelf and not @editions[pick % count].shelf.is_empty() {
        slip = @editions[pick % count].shelf.remove(0)
        for number in slip { @told.push((person, :correction(CorrectionId(number + 1)))) }
      }
    }
    :restock(pick) => @editions[pick % count].shelf.push([])
    :tuck_slips(pick) => {
      slip = @errata(pick % count)
      for edit inside in @editions[pick % count].shelf { inside = slip }
    }
    :send(person) => @told += @owed(person).map(news => (person, news))
  }
}

fn picked(book: Book, pick: Pick) -> EditionId {
  ids = book.catalog.editions.keys()
  ids[pick % ids.size]
}

fn take_step(edit book: Book, step: Step) {
  match step {
    :publish(source, is_german, has_large, fix) => {
      language = if is_german { "German" } else { "English" }
      sizes: List<Str> = if has_large { ["S", "L"] } else { ["S"] }
      copied = edition(language, hat, Int(picked(book, source)), sizes)
      fixes: List<CorrectionId> = if fix is some(number) { [CorrectionId(number + 1)] } else { [] }
      publishing.add_edition(
        edit book,
        Edition { ..copied, label: "{book.catalog.next_edition_id()}" },
        fixes,
      )
    }
    :find(origin, is_large_only) => {
      var found = mistake(hat, Int(picked(book, origin)))
      if is_large_only { found.sizes = [size("L")] }
      correcting.record(edit book, found)
    }
    :withdraw(pick) => {
      correcting.withdraw(edit book, CorrectionId(pick + 1), Withdrawal {
        date: day,
        reason: "",
      }) catch _ {
        return
      }
    }
    :sell(person, pick, from_shelf) => {
      sold = picked(book, pick)

      // After a PDF, the first choice is a copy with a slip, and then one without.
      delivery = sales.deliveries(book.shelf(sold))[if from_shelf { 1 } else { 0 }]
      sales.record(edit book, Sale {
        name: person.name,
        email: address(person.name),
        edition: sold,
        delivery,
        date: day,
      })
    }
    :restock(pick) => {
      id = picked(book, pick)
      slips.recount(edit book, id, book.shelf(id).copies() + 1)
    }
    :tuck_slips(pick) => {
      id = picked(book, pick)
      slips.mark_slipped(edit book, id, slips.slip_for(book, id))
    }
    :send(person) => {
      notice = notices.drafts(book).first_where(it => it.to == address(person.name)) else return
      notices.mark_sent(edit book, notice, day)
    }
  }
}

test "notices and slips agree with a model that has no tracing" (steps: List<Step>) {
  var book = hat_book()
  var model = Model {
    editions: [none, some(0), some(0)].map(source => Printed { source, has_large: true }),
  }

  opening: List<Step> = [:find(0, false), :restock(0), :tuck_slips(0), :sell(:ann, 1, false)]
  for step in opening + steps {
    revise(edit book, it => take_step(edit it, step))
    model.take_step(step)

    drafts = notices.drafts(book)
    for person in Person.all {
      expect drafts.filter(it => it.to == address(person.name)).flat_map(it => it.items)
        == model.owed(person)
    }

    expect tally.copies_to_open(book) == range_of(model).sum(number => {
      model.editions[number].shelf.count(inside => inside != model.errata(number))
    })
  }

  for number in range_of(model) {
    expect slips.slip_for(book, EditionId(number + 1)).map(id => Int(id) - 1)
      == model.errata(number)
  }
}

fn range_of(model: Model) -> List<Int> { List.filled_by(model.editions.size, number => number) }

// Second thoughts about what's already in the book. Many of them have to be refused.
type Rethink =
  | toggle_star(Pick)
  | drop_size(Pick)
  | drop_pattern(Pick)
  | rewrite_afresh(Pick)
  | drop_piece(Pick)
  | remove_edition(Pick)
  | remove_correction(Pick)
  | mark(correction: Pick, edition: Pick, is_right: Bool)
  | clear_buyers_and_shelves

fn rethink(edit book: Book, change: Rethink) {
  match change {
    :toggle_star(pick) | :drop_size(pick) => {
      id = PatternId(pick % 3 + 1)
      var pattern = copy (book.catalog.patterns.get(id) else return)
      if change is :drop_size(_) {
        pattern.sizes.pop()
      } else if pattern.charts.find("Peerie star") is some(at) {
        pattern.charts.remove(at)
      } else {
        pattern.charts.push("Peerie star")
      }

      publishing.save_pattern(edit book, id, pattern)
    }
    :drop_pattern(pick) => publishing.remove_pattern(edit book, PatternId(pick))
    :rewrite_afresh(pick) | :drop_piece(pick) => {
      id = picked(book, pick)
      var changed = copy book.catalog.edition(id)
      if change is :drop_piece(_) {
        changed.pieces.remove(0)
      } else {
        changed.pieces[0].source = none
      }

      publishing.change_edition(edit book, id, changed)
    }
    :remove_edition(pick) => publishing.remove_edition(edit book, picked(book, pick))
    // No. 1 stays, so that there's always an edition to pick.
    :remove_correction(pick) => if pick > 1 { correcting.remove(edit book, CorrectionId(pick)) }
    :mark(number, pick, is_right) => {
      correcting.set_finding(
        edit book,
        CorrectionId(number),
        picked(book, pick),
        if is_right { :is_right } else { :has_mistake },
      )
    }
    :clear_buyers_and_shelves => (book.buyers, book.shelves) = (Map(), Map())
  }
}

test "no edit leaves a book that can't be saved, or a letter that can't be written" (
  changes: List<Rethink>,
) {
  var book = example.book()
  for change in changes {
    revise(edit book, it => rethink(edit it, change)) catch _ { continue }
  }

  expect backup.read(json.encode(book)) == book
  for notice in notices.drafts(book) {
    expect letters.letter(book, notice).entries.size == notice.items.size
  }

  for _, it in book.catalog.editions {
    expect Set.of(it.pieces.map(piece => piece.part))
      == Set.of(book.catalog.parts_of(it.patterns()))
  }
}
