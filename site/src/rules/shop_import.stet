// Previews a shop's whole export, and records just what the preview showed.
import email { Email }
import time { Date }
import ./book { Book, Refusal }
import ./buyer { Purchase, purchases_of }
import ./catalog { Catalog, EditionId }
import ./product { Link, Target }
import ./refunds { Recorded }
import ./sales { Sale }
import ./settled
import ./shop_file { Label, Line }
import ./shop_rows { Answers, Order, Outcome, Reason }
import ./title { title_of }

pub data Product { label: Label, rows: Int, link: Link }
pub data Status { label: Label, rows: Int, is_ticked: Bool }
pub data Fate { row: Int, outcome: Outcome }
pub data Question { row: Int, product: Text, order: Order }
pub data Offer { sale: Recorded, buyer: Text, edition: Text, is_ticked: Bool }

// All that the designer is shown. It has names as well as ids, since another tab may change either.
pub data Preview {
  products: List<Product>,
  statuses: List<Status>,
  fates: List<Fate>,
  // How many new sales each edition has, by its name.
  by_edition: List<(Text, Int)>,
  questions: List<Question>,
  offers: List<Offer>,
}

// Whether an edition was out by that day, and no later one of its title was.
spec fn was_latest_on(catalog: Catalog, id: EditionId, date: Date) -> Bool {
  edition = catalog.editions[id]
  edition.published <= date and every other, rival in catalog.editions {
    if other != id and title_of(rival) == title_of(edition) {
      (rival.published, other) < (edition.published, id) or rival.published > date
    }
  }
}

// `ticked` has the offers that the designer has taken up.
pub fn preview(book: Book, lines: [Line], answers: Answers, ticked: [Recorded]) -> Preview {
  spec rows = shop_rows.readings(book, answers, lines)
  claim result.fates.map(it => it.row) == lines.map(it => it.number)
  claim every at in 0..lines.size {
    shop_rows.is_counted(book, rows, result.fates.map(it => it.outcome), at)
  }

  // A new sale is what its row says. Unless the designer chose its edition, that one was out by
  // then, and no later one of its title was.
  claim every at, line in lines {
    if result.fates[at].outcome is :new_sale(sale) {
      link = shop_rows.link_of(book, answers, line.product.id)
      line.email is some(written)
        and book.current_address(written) == sale.email
        and line.date.date(answers.date_order) == sale.date
        and link.format == sale.delivery.format
        and link.target is some(target)
        and product.is_covered(book.catalog, target, sale.edition)
        and (target == :edition(sale.edition)
          or answers.picks.get(line.number) == sale.edition
          or was_latest_on(book.catalog, sale.edition, sale.date))
    }
  }

  // Nor is a printed copy taken for one that she hasn't got, while she has the old printing to
  // sell.
  claim every at, line in lines {
    if result.fates[at].outcome is :new_sale(sale) and sale.delivery.format == :print {
      shop_rows.link_of(book, answers, line.product.id).target == Target.edition(sale.edition)
        or answers.picks.get(line.number) == sale.edition
        or not shop_rows.has_only_older_stock(book, sale.edition)
    }
  }

  claim every sale in new_sales(result.fates) {
    sale.delivery is :download | :other_copy
      and refunds.is_paid_for(rows, sale.email, sale.purchase())
  }

  // Nothing is struck out without a tick, and nothing that a row counts as a sale.
  claim result.offers.map(it => it.sale) == refunds.offers(book, rows)
  claim every it in result.struck() {
    ticked.has(it) and not refunds.is_paid_for(rows, it.email, it.purchase)
  }

  readings = shop_rows.readings(book, answers, lines)
  outcomes = shop_rows.outcomes(book, readings)
  fates = List.filled_by(lines.size, at => Fate { row: lines[at].number, outcome: outcomes[at] })
  prove fates.map(it => it.outcome) == outcomes
  Preview {
    products: tally(lines.map(line => line.product).filter(label => not label.id.is_empty()))
      .map(((label, count)) => Product {
        label,
        rows: count,
        link: shop_rows.link_of(book, answers, label.id),
      }),
    statuses: tally(lines.filter_map(line => line.status)).map(((label, count)) => Status {
      label,
      rows: count,
      is_ticked: shop_rows.is_ticked(answers, label),
    }),
    by_edition: by_edition(book, new_sales(fates)),
    fates,
    questions: List.filled_by(lines.size, at => at).filter_map(at => {
      :ticked(order) = readings[at] else return none
      if not order.asks or outcomes[at] == :repeat { return none }
      Question { row: lines[at].number, product: lines[at].product.shown, order }
    }),
    offers: refunds.offers(book, readings).map(sale => Offer {
      sale,
      buyer: book.buyers[sale.email].name,
      edition: book.catalog.edition(sale.purchase.edition).name(),
      is_ticked: ticked.has(sale),
    }),
  }
}

// Each label as it was first written, and how many rows have it.
fn tally(labels: [Label]) -> List<(Label, Int)> {
  labels.group_by(label => label.id).map((_, same) => (same[0], same.size))
}

fn by_edition(book: Book, sold: [Sale]) -> List<(Text, Int)> {
  book.catalog.editions
    .map((id, edition) => (edition.name(), sold.count(sale => sale.edition == id)))
    .filter(((_, count)) => count > 0)
}

fn new_sales(fates: [Fate]) -> List<Sale> {
  fates.filter_map(it => if it.outcome is :new_sale(sale) { some(sale) } else { none })
}

pub fn Preview.struck(self) -> List<Recorded> {
  @offers.filter(offer => offer.is_ticked).map(offer => offer.sale)
}

pub fn Preview.left_out(self) -> List<(Int, Reason)> {
  @fates.filter_map(it => if it.outcome is :left_out(reason) {
    some((it.row, reason))
  } else {
    none
  })
}

pub data Counts { new_sales: Int, repeats: Int, not_patterns: Int, not_sales: Int, left_out: Int }

pub fn Preview.counts(self) -> Counts {
  claim result.new_sales + result.repeats + result.not_patterns + result.not_sales + result.left_out
    == @fates.size
  claim result.new_sales == new_sales(@fates).size and result.left_out == @left_out().size

  Counts {
    new_sales: @fates.count(it => it.outcome is :new_sale(_)),
    repeats: @fates.count(it => it.outcome == :repeat),
    not_patterns: @fates.count(it => it.outcome == :not_a_pattern),
    not_sales: @fates.count(it => it.outcome == :not_a_sale),
    left_out: @fates.count(it => it.outcome is :left_out(_)),
  }
}

pub fn needs_date_order(lines: [Line]) -> Bool { lines.any(line => line.date.needs_order()) }

spec fn has_exchanged(before: Book, after: Book, struck: [Recorded], sold: [Sale]) -> Bool {
  every email: Email {
    every bought: Purchase {
      had = purchases_of(before.buyers.get(email)).count_of(bought)
      lost = struck.count(it => it.email == email and it.purchase == bought)
      gained = sold.count(it => it.email == email and it.purchase() == bought)
      purchases_of(after.buyers.get(email)).count_of(bought) == max(had - lost, 0) + gained
    }
  }
}

spec fn keeps_names_and_notices(before: Book, after: Book) -> Bool {
  every email, was in before.buyers {
    after.buyers.get(email) is some(now)
      and now.name == was.name
      and identical(now.heard, was.heard)
  }
}

// `shown` is the preview that the designer saw.
pub fn record(
  edit book: Book,
  lines: [Line],
  answers: Answers,
  ticked: [Recorded],
  shown: Preview,
) {
  require book.has_one_buyer_per_address()
  spec is_ready = shown == preview(old book, lines, answers, ticked)
    and (answers.date_order is not none or not needs_date_order(lines))
  claim if succeeds { is_ready }
  claim if is_ready and new_sales(shown.fates).size + shown.struck().size > 0 { succeeds }

  // Each buyer gains just the new sales that were shown, and loses just those that were ticked.
  claim if succeeds {
    has_exchanged(old book, book, shown.struck(), new_sales(shown.fates))
  }

  // The same rows, with the same links and answers, would now bring no new sale.
  spec rows = shop_rows.readings(old book, answers, lines)
  claim if succeeds { shop_rows.would_sell_nothing(book, rows) }

  claim keeps_names_and_notices(old book, book) and settled.keeps_what_was_heard(old book, book)
  claim if fails { identical(book, old book) }
  claim identical(book, Book { ..old book, buyers: book.buyers, products: book.products })

  if needs_date_order(lines) and answers.date_order is none {
    fail Refusal { reason: "Say whether the day or the month comes first." }
  }

  if preview(book, lines, answers, ticked) != shown {
    fail Refusal {
      reason: "Another tab has changed what this would record. Check the preview, and record it again.",
    }
  }

  (struck, sold, relinked) =
    (shown.struck(), new_sales(shown.fates), to_remember(book, shown.products))
  if struck.is_empty() and sold.is_empty() and relinked.is_empty() {
    fail Refusal { reason: "There's nothing new to record from that file." }
  }

  spec before = book
  exchange(edit book, struck, sold)
  prove every at in 0..rows.size {
    if rows[at] is :ticked(order) and shop_rows.is_in_book(before, order) {
      shop_rows.is_in_book(book, order)
    }
  }

  prove every sale in sold {
    purchases_of(book.buyers.get(sale.email)).has(sale.purchase())
  }

  for it in relinked { book.products[it.label.id] = it.link }
  proof shop_rows.second_time_sells_nothing(before, book, rows, shown.fates.map(it => it.outcome))
}

spec fn is_like(one: Recorded, sale: Sale) -> Bool {
  one.email == sale.email and Purchase { ..one.purchase, slip: [] } == sale.purchase()
}

fn exchange(edit book: Book, struck: [Recorded], sold: [Sale]) {
  proved require every sale in sold {
    sale.delivery is :download | :other_copy
      and not book.former_addresses.has(sale.email)
      and every it in struck { not is_like(it, sale) }
  }

  claim succeeds and identical(book, Book { ..old book, buyers: book.buyers })
  claim has_exchanged(old book, book, struck, sold)
  claim settled.keeps_what_was_heard(old book, book)
  claim keeps_names_and_notices(old book, book)
  claim every email, was in old book.buyers {
    every bought in was.purchases {
      book.buyers[email].purchases.has(bought)
        or any it in struck { it.email == email and it.purchase == bought }
    }
  }

  spec before = book
  for at, it in struck {
    invariant identical(book, Book { ..before, buyers: book.buyers })
    invariant has_exchanged(before, book, struck[..at], [])
    invariant keeps_names_and_notices(before, book)
    invariant every email, was in before.buyers {
      every bought: Purchase {
        settled.sales_like(book.buyers[email], bought) <= settled.sales_like(was, bought)
      }
    }

    invariant every email, was in before.buyers {
      every bought in was.purchases {
        book.buyers[email].purchases.has(bought)
          or (settled.sales_like(book.buyers[email], bought) < settled.sales_like(was, bought)
            and any other in struck { other.email == email and other.purchase == bought })
      }
    }

    sales.strike_out(edit book, it.email, it.purchase)
  }

  spec between = book
  prove has_exchanged(before, between, struck, [])
  sales.record_all(edit book, sold)
  prove every email, was in between.buyers {
    every bought in was.purchases { book.buyers[email].purchases.has(bought) }
  }

  prove every it in struck {
    if between.buyers.get(it.email) is some(was) {
      settled.sales_like(book.buyers[it.email], it.purchase) == settled.sales_like(was, it.purchase)
    }
  }
}

// A product that never had a link isn't noted, so that it can still take a title that's added
// later.
fn to_remember(book: Book, products: [Product]) -> List<Product> {
  products.filter(it => {
    had_link = shop_rows.link_of(book, Answers {}, it.label.id).target is not none
    (it.link.target is not none or had_link) and book.products.get(it.label.id) != it.link
  })
}
