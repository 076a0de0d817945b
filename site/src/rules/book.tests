// Plays out a designer's working life at random, beside a plain model of it, which is in
// histories/.
import json
import ./backup
import ./catalog { PatternId }
import ./correcting
import ./correction { Finding }
import ./example
import ./fixtures { address, day }
import ./histories/book_steps { picked }
import ./histories/play { play }
import ./histories/steps { Garment, Pick, Step }
import ./letters
import ./links { revise }
import ./notices
import ./publishing
import ./sales { Sale }

test "notices and slips agree with a model that has no tracing" (steps: List<Step>) {
  set_time_limit(2m)
  book = play(steps)
  expect backup.read(json.encode(book)) == book
}

test "any sale that's struck out leaves the notices as they were" (steps: List<Step>) {
  set_time_limit(2m)
  before = play(steps)
  for email, buyer in before.buyers {
    for edition, _ in before.catalog.editions {
      for delivery in sales.deliveries(before.shelf(edition)) {
        var book = copy before
        sales.record(edit book, Sale { name: buyer.name, email, edition, delivery, date: day })
        sales.strike_out(edit book, email, copy book.buyers[email].purchases[buyer.purchases.size])
        expect notices.drafts(book) == notices.drafts(before)
      }
    }
  }
}

// Random steps seldom line up like this.
test "a joined buyer who was told of a chart's mistake hears of its withdrawal and its reversal" {
  book = play([
    :sell(:bo, 0, true),
    :send(:bo),
    :sell(:cy, 4, false),
    :sell(:cy, 3, false),
    :join(:bo, :cy),
    :strike_out(:cy, 0),
    :withdraw(1, true),  // This is refused until the German collection has been checked.
    :mark(1, 4, :is_right),
    :withdraw(1, true),
  ])
  expect notices.drafts(book).map(it => (it.to, it.items)) == [
    (address("ann"), [:correction(CorrectionId(1))]),
    (
      address("cy"),
      [:correction(CorrectionId(1)), :withdrawal(CorrectionId(2)), :correction(CorrectionId(3))],
    ),
  ]
}

test "a chart that's shared later agrees with the model, whatever comes before the answer" (
  steps: List<Step>,
  has_large: Bool,
) {
  set_time_limit(2m)
  before: List<Step> = [:find(:tree, 0, :hat, none), :sell(:bo, 3, false), :share_tree]
  _ = play(before + steps + [:answer(2, has_large), :mark_all])
}

// The yoke is guessed to have its tree from the hat's third edition, which is clear, fixed or
// faulty.
test "a guessed source agrees with the model, whatever comes before the answer" (
  origin: Pick,
  large_of: Garment?,
  seen: Finding?,
  steps: List<Step>,
  has_large: Bool,
) {
  set_time_limit(2m)
  before: List<Step> = [
    :find(:tree, origin, large_of, none),
    :mark(2, 2, seen),
    :sell(:bo, 3, false),
    :share_tree,
  ]
  _ = play(before + steps + [:answer(2, has_large), :mark(2, 2, :is_right)])
}

test "letters that are marked together agree with the model, whatever comes between them" (
  first: List<Step>,
  second: List<Step>,
  withdrawn: Pick,
) {
  set_time_limit(2m)
  copying: List<Step> = [:copy_letter(:ann), :copy_letter(:bo)]
  ending: List<Step> = [:join(:ann, :bo), :mark_all, :withdraw(withdrawn, false)]
  _ = play(
    [Step.sell(:bo, 0, false)].list() + copying + first + copying + second + copying + ending
  )
}

test "a replacement agrees with the model, wherever it began and whatever follows" (
  origin: Pick,
  steps: List<Step>,
) {
  set_time_limit(2m)
  before: List<Step> = [:send(:ann), :withdraw(0, false), :find(:words(:hat), origin, none, 0)]
  _ = play(before + steps)
}

test "a reversal and a replacement agree with the model, whatever comes between and after" (
  between: List<Step>,
  origin: Pick,
  large_of: Garment?,
  after: List<Step>,
) {
  set_time_limit(2m)
  reversed: List<Step> = [
    :mark(0, 2, :is_right), :sell(:bo, 2, false), :sell(:cy, 2, false), :mark(0, 3, :is_right),
    :withdraw(0, true), :send(:bo), :copy_letter(:cy),
  ]
  _ = play(reversed + between + [:find(:words(:hat), origin, large_of, 0)] + after)
}

test "a chain of replacements agrees with the model, whatever follows" (
  origin: Pick,
  steps: List<Step>,
) {
  set_time_limit(2m)
  before: List<Step> = [
    :send(:ann),
    :withdraw(0, false),
    :find(:words(:hat), 0, none, 0),
    :withdraw(2, false),
    :find(:words(:hat), origin, none, 1),
  ]
  _ = play(before + steps)
}

test "reissued titles agree with the model, whatever follows" (origin: Pick, steps: List<Step>) {
  set_time_limit(2m)
  before: List<Step> = [
    :find(:star, origin, none, none),
    :reissue(2, false, true),
    :reissue(0, true, false),
    :sell(:bo, 5, false),
  ]
  expect play(before + steps).catalog.editions.size > 5
}

// Second thoughts about what's already in the book. Many of them have to be refused.
type Rethink =
  | toggle_star(Pick)
  | drop_size(Pick)
  | drop_pattern(Pick)
  | rewrite_afresh(Pick)
  | drop_piece(Pick)
  | remove_edition(Pick)
  | remove_correction(Pick)
  | mark(correction: Pick, edition: Pick, is_right: Bool)
  | clear_buyers_and_shelves

fn rethink(edit book: Book, change: Rethink) {
  match change {
    :toggle_star(pick) | :drop_size(pick) => {
      id = PatternId(pick % 3 + 1)
      var pattern = copy (book.catalog.patterns.get(id) else return)
      if change is :drop_size(_) {
        pattern.sizes.pop()
      } else if pattern.charts.find("Peerie star") is some(at) {
        pattern.charts.remove(at)
      } else {
        pattern.charts.push("Peerie star")
      }

      agreed = publishing.would_spare(book, id, pattern)
      publishing.save_pattern(edit book, id, pattern, agreed: agreed)
    }
    :drop_pattern(pick) => publishing.remove_pattern(edit book, PatternId(pick))
    :rewrite_afresh(pick) | :drop_piece(pick) => {
      id = picked(book, pick)
      var changed = copy book.catalog.edition(id)
      if change is :drop_piece(_) {
        changed.pieces.remove(0)
      } else {
        changed.pieces[0].source = none
      }

      publishing.change_edition(edit book, id, changed)
    }
    :remove_edition(pick) => publishing.remove_edition(edit book, picked(book, pick))
    // No. 1 stays, so that there's always an edition to pick.
    :remove_correction(pick) => if pick > 1 { correcting.remove(edit book, CorrectionId(pick)) }
    :mark(number, pick, is_right) => {
      correcting.set_finding(
        edit book,
        CorrectionId(number),
        picked(book, pick),
        if is_right { :is_right } else { :has_mistake },
      )
    }
    :clear_buyers_and_shelves => (book.buyers, book.shelves) = (Map(), Map())
  }
}

test "no edit leaves a book that can't be saved, or a letter that can't be written" (
  changes: List<Rethink>,
) {
  var book = example.book()
  for change in changes {
    revise(edit book, it => rethink(edit it, change)) catch _ { continue }
  }

  expect backup.read(json.encode(book)) == book
  for notice in notices.drafts(book) {
    expect letters.letter(book, notice).entries.size == notice.items.size
  }

  for _, it in book.catalog.editions {
    expect Set.of(it.pieces.map(piece => piece.part))
      == Set.of(book.catalog.parts_of(it.patterns()))
  }
}
