// Finds the sales in the book that a shop's export says aren't sales.
import email { Email }
import ./book { Book }
import ./buyer { Purchase, purchases_of }
import ./catalog { EditionId }
import ./shop_rows { Occasion, Reading, occasion_of }

// One sale in the book. It's the `nth` of `alike` that are just the same, so that a tick is for one
// of them, and doesn't pass to its twin once it has gone.
pub data Recorded { email: Email, purchase: Purchase, nth: Int, alike: Int }

pub spec fn is_paid_for(rows: [Reading], email: Email, bought: Purchase) -> Bool {
  any reading in rows { reading is :ticked(order) and order.matches(email, bought) }
}

spec fn is_refunded(rows: [Reading], email: Email, bought: Purchase) -> Bool {
  any reading in rows {
    reading is :unticked(some(order)) and order.matches(email, bought)
  }
}

// The sales to offer for striking out.
pub fn offers(book: Book, rows: [Reading]) -> List<Recorded> {
  claim every email: Email {
    every bought: Purchase {
      (any it in result { it.email == email and it.purchase == bought })
        == (purchases_of(book.buyers.get(email)).has(bought)
          and is_refunded(rows, email, bought)
          and not is_paid_for(rows, email, bought))
    }
  }

  var paid = Set<(Occasion, EditionId)>(), refunded = Set<(Occasion, EditionId)>()
  for reading in rows {
    match reading {
      :ticked(order) => for id in order.covers { paid.add((order.occasion, id)) }
      :unticked(some(order)) => for id in order.covers { refunded.add((order.occasion, id)) }
      else => {}
    }
  }

  var found = List<Recorded>()
  for email, buyer in book.buyers {
    for at, purchase in buyer.purchases {
      sale = (occasion_of(email, purchase), purchase.edition)
      if refunded.has(sale) and not paid.has(sale) {
        found.push(Recorded {
          email,
          purchase,
          nth: buyer.purchases[..=at].count(it => it == purchase),
          alike: buyer.purchases.count(it => it == purchase),
        })
      }
    }
  }

  found
}
