// Finds the sales in the book that a shop's export says aren't sales.
import email { Email }
import ./book { Book }
import ./buyer { Purchase, purchases_of }
import ./catalog { EditionId }
import ./shop_rows { Occasion, Order, Reading, occasion_of }

// One sale in the book. It's the `nth` of `alike` that are just the same, so that a tick is for one
// of them, and doesn't pass to its twin once it has gone.
pub data Recorded { email: Email, purchase: Purchase, nth: Int, alike: Int }

pub spec fn is_paid_for(rows: [Reading], email: Email, bought: Purchase) -> Bool {
  any reading in rows { reading is :ticked(order) and order.matches(email, bought) }
}

pub spec fn is_refunded(rows: [Reading], email: Email, bought: Purchase) -> Bool {
  any reading in rows {
    reading is :unticked(some(order)) and order.matches(email, bought)
  }
}

// The sales to offer for striking out.
pub fn offers(book: Book, rows: [Reading]) -> List<Recorded> {
  claim every it in result {
    purchases_of(book.buyers.get(it.email)).has(it.purchase)
      and is_refunded(rows, it.email, it.purchase)
      and not is_paid_for(rows, it.email, it.purchase)
  }

  claim every email, buyer in book.buyers {
    every bought in buyer.purchases {
      if is_refunded(rows, email, bought) and not is_paid_for(rows, email, bought) {
        any it in result { it.email == email and it.purchase == bought }
      }
    }
  }

  paid = matched(rows.filter_map(it => if it is :ticked(order) { some(order) } else { none }))
  refunded = matched(rows.filter_map(it => if it is :unticked(order) { order } else { none }))
  prove every email: Email {
    every bought: Purchase {
      paid.has((occasion_of(email, bought), bought.edition)) == is_paid_for(rows, email, bought)
    }
  }

  prove every email: Email {
    every bought: Purchase {
      refunded.has((occasion_of(email, bought), bought.edition)) == is_refunded(rows, email, bought)
    }
  }

  var found = List<Recorded>()
  for email, buyer in book.buyers {
    invariant every it in found {
      purchases_of(book.buyers.get(it.email)).has(it.purchase)
        and is_refunded(rows, it.email, it.purchase)
        and not is_paid_for(rows, it.email, it.purchase)
    }

    invariant every done, was in book.buyers {
      _rest.has(done) or every bought in was.purchases {
        if is_refunded(rows, done, bought) and not is_paid_for(rows, done, bought) {
          any it in found { it.email == done and it.purchase == bought }
        }
      }
    }

    found.append(numbered(email, buyer.purchases.filter(bought => {
      sale = (occasion_of(email, bought), bought.edition)
      refunded.has(sale) and not paid.has(sale)
    })))
  }

  found
}

fn numbered(email: Email, purchases: [Purchase]) -> List<Recorded> {
  claim every it in result { it.email == email and purchases.has(it.purchase) }
  claim every bought in purchases {
    any it in result { it.purchase == bought }
  }

  List.filled_by(purchases.size, at => Recorded {
    email,
    purchase: purchases[at],
    nth: purchases[..=at].count(it => it == purchases[at]),
    alike: purchases.count(it => it == purchases[at]),
  })
}

fn matched(orders: [Order]) -> Set<(Occasion, EditionId)> {
  claim every occasion: Occasion {
    every id: EditionId {
      result.has((occasion, id))
        == any order in orders { order.occasion == occasion and order.covers.has(id) }
    }
  }

  Set.of(orders.flat_map(order => order.covers.map(id => (order.occasion, id))))
}
