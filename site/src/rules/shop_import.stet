// Previews a shop's whole export, and records just what the preview showed.
import email { Email }
import ./book { Book, Refusal }
import ./buyer { Purchase, purchases_of }
import ./product { Link }
import ./refunds { Recorded }
import ./sales { Sale }
import ./shop_file { Label, Line }
import ./shop_rows { Answers, Order, Outcome, Reason }

pub data Product { label: Label, rows: Int, link: Link }
pub data Status { label: Label, rows: Int, is_ticked: Bool }
pub data Fate { row: Int, outcome: Outcome }
pub data Question { row: Int, product: Text, order: Order }
pub data Offer { sale: Recorded, buyer: Text, edition: Text, is_ticked: Bool }

// All that the designer is shown. It has names as well as ids, since another tab may change either.
pub data Preview {
  products: List<Product>,
  statuses: List<Status>,
  fates: List<Fate>,
  // How many new sales each edition has, by its name.
  by_edition: List<(Text, Int)>,
  questions: List<Question>,
  offers: List<Offer>,
}

// `ticked` has the offers that the designer has taken up.
pub fn preview(book: Book, lines: [Line], answers: Answers, ticked: [Recorded]) -> Preview {
  claim result.fates.map(it => it.row) == lines.map(it => it.number)
  claim every offer in result.offers { offer.is_ticked == ticked.has(offer.sale) }

  readings = shop_rows.readings(book, answers, lines)
  outcomes = shop_rows.outcomes(book, readings)
  fates = List.filled_by(lines.size, at => Fate { row: lines[at].number, outcome: outcomes[at] })
  Preview {
    products: tally(lines.map(line => line.product).filter(label => not label.id.is_empty()))
      .map(((label, rows)) => Product {
        label,
        rows,
        link: shop_rows.link_of(book, answers, label.id),
      }),
    statuses: tally(lines.filter_map(line => line.status)).map(((label, rows)) => Status {
      label,
      rows,
      is_ticked: shop_rows.is_ticked(answers, label),
    }),
    by_edition: by_edition(book, new_sales(fates)),
    fates,
    questions: List.filled_by(lines.size, at => at).filter_map(at => {
      :ticked(order) = readings[at] else return none
      if not order.asks or outcomes[at] == :repeat { return none }
      Question { row: lines[at].number, product: lines[at].product.shown, order }
    }),
    offers: refunds.offers(book, readings).map(sale => Offer {
      sale,
      buyer: book.buyers[sale.email].name,
      edition: book.catalog.edition(sale.purchase.edition).name(),
      is_ticked: ticked.has(sale),
    }),
  }
}

// Each label as it was first written, and how many rows have it.
fn tally(labels: [Label]) -> List<(Label, Int)> {
  labels.group_by(label => label.id).map((_, same) => (same[0], same.size))
}

fn by_edition(book: Book, sold: [Sale]) -> List<(Text, Int)> {
  book.catalog.editions
    .map((id, edition) => (edition.name(), sold.count(sale => sale.edition == id)))
    .filter(((_, count)) => count > 0)
}

fn new_sales(fates: [Fate]) -> List<Sale> {
  fates.filter_map(it => if it.outcome is :new_sale(sale) { some(sale) } else { none })
}

pub fn Preview.struck(self) -> List<Recorded> {
  @offers.filter(offer => offer.is_ticked).map(offer => offer.sale)
}

pub fn Preview.left_out(self) -> List<(Int, Reason)> {
  @fates.filter_map(it => if it.outcome is :left_out(reason) {
    some((it.row, reason))
  } else {
    none
  })
}

pub data Counts { new_sales: Int, repeats: Int, not_patterns: Int, not_sales: Int, left_out: Int }

pub fn Preview.counts(self) -> Counts {
  claim result.new_sales + result.repeats + result.not_patterns + result.not_sales + result.left_out
    == @fates.size
  claim result.new_sales == new_sales(@fates).size and result.left_out == @left_out().size

  Counts {
    new_sales: @fates.count(it => it.outcome is :new_sale(_)),
    repeats: @fates.count(it => it.outcome == :repeat),
    not_patterns: @fates.count(it => it.outcome == :not_a_pattern),
    not_sales: @fates.count(it => it.outcome == :not_a_sale),
    left_out: @fates.count(it => it.outcome is :left_out(_)),
  }
}

pub fn needs_date_order(lines: [Line]) -> Bool { lines.any(line => line.date.needs_order()) }

// `shown` is the preview that the designer saw.
pub fn record(
  edit book: Book,
  lines: [Line],
  answers: Answers,
  ticked: [Recorded],
  shown: Preview,
) {
  claim if succeeds { shown == preview(old book, lines, answers, ticked) }
  claim if succeeds and needs_date_order(lines) { answers.date_order is not none }

  // Each buyer gains just the new sales that were shown, and loses just those that were ticked.
  claim if succeeds {
    every email: Email {
      every bought: Purchase {
        had = purchases_of((old book).buyers.get(email)).count_of(bought)
        lost = shown.struck().count(it => it.email == email and it.purchase == bought)
        gained = new_sales(shown.fates).count(it => it.email == email and it.purchase() == bought)
        purchases_of(book.buyers.get(email)).count_of(bought) == max(had - lost, 0) + gained
      }
    }
  }

  claim every email, was in old book.buyers {
    book.buyers.get(email) is some(now) and now.name == was.name and identical(now.heard, was.heard)
  }

  claim identical(book, Book { ..old book, buyers: book.buyers, products: book.products })

  if needs_date_order(lines) and answers.date_order is none {
    fail Refusal { reason: "Say whether the day or the month comes first." }
  }

  if preview(book, lines, answers, ticked) != shown {
    fail Refusal {
      reason: "Another tab has changed what this would record. Check the preview, and record it again.",
    }
  }

  (struck, sold, relinked) =
    (shown.struck(), new_sales(shown.fates), to_remember(book, shown.products))
  if struck.is_empty() and sold.is_empty() and relinked.is_empty() {
    fail Refusal { reason: "There's nothing new to record from that file." }
  }

  for it in struck { sales.strike_out(edit book, it.email, it.purchase) }
  sales.record_all(edit book, sold)
  for it in relinked { book.products[it.label.id] = it.link }
}

// A product that never had a link isn't noted, so that it can still take a title that's added
// later.
fn to_remember(book: Book, products: [Product]) -> List<Product> {
  products.filter(it => {
    had_link = shop_rows.link_of(book, Answers {}, it.label.id).target is not none
    (it.link.target is not none or had_link) and book.products.get(it.label.id) != it.link
  })
}
