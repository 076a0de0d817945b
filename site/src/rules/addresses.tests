// Buyers buy, move and are joined at random, beside a plain model that goes by people.
import email { Email }
import time { Date }
import ./book { Book }
import ./buyer { News }
import ./catalog { EditionId }
import ./correction { CorrectionId }
import ./example
import ./fixtures { address, lines_of }
import ./links { revise }
import ./notices
import ./sales { Sale }
import ./sales_list
import ./shop_file { Line }
import ./shop_import
import ./shop_rows { Answers }

type Mailbox = home | work | club | shop

table Item | title: Str     | edition: Int | first_mistake: Int {
  kep      | "Voe Kep"      | 1            | 1
  yoke     | "Gruting Yoke" | 3            | 2
}

// Every way that a sale gets into the book.
type Way = form | list | export

type Step =
  | buy(Mailbox, Item, Way)
  | move(was: Mailbox, now: Mailbox)
  | send
  | forget(Mailbox)
  | remove(Mailbox)

const day = Date.of(2024, 5, 1) else panic("that's a date")

data Person {
  name: Text,
  current: Mailbox,
  former: List<Mailbox> = [],
  bought: List<Item> = [],
  told: List<Int> = [],
}

fn Person.has(self, mailbox: Mailbox) -> Bool { @current == mailbox or @former.has(mailbox) }

// The kep has No. 1 and No. 2, and the yoke has No. 2 and No. 3.
fn Person.owed(self) -> List<Int> {
  [1, 2, 3].filter(number => {
    not @told.has(number) and @bought.any(it => it.first_mistake <= number <= it.first_mistake + 1)
  })
}

fn step_in_model(edit people: List<Person>, step: Step, name: Str) {
  match step {
    :buy(mailbox, item, way) => {
      if not people.any(it => it.has(mailbox)) { people.push(Person { name, current: mailbox }) }
      for edit it in people {
        if it.has(mailbox) and (way == :form or not it.bought.has(item)) { it.bought.push(item) }
      }
    }
    :move(was, now) => {
      if not people.any(it => it.current == was)
          or people.any(it => it.current != was and it.former.has(now)) {
        return
      }

      joined = people.filter(it => it.current == was or it.current == now)
      people.retain(it => not joined.has(it))
      people.push(Person {
        name,
        current: now,
        former: Mailbox.all.filter(mailbox => mailbox != now and joined.any(it => it.has(mailbox))),
        bought: joined.flat_map(it => it.bought),
        told: joined.flat_map(it => it.told),
      })
    }
    :send => for edit it in people { it.told += it.owed() }
    :forget(mailbox) => for edit it in people { it.former.retain(other => other != mailbox) }
    :remove(mailbox) => people.retain(it => it.current != mailbox)
  }
}

fn export_of(mailbox: Mailbox, item: Item, status: Str, name: Str = "") -> List<Line> {
  lines_of(["{day},{item.title},{mailbox.name.upper_ascii()}@Example.com,{status},{name}"])
}

fn list_of(book: Book, mailbox: Mailbox, item: Item, name: Str = "") -> List<Sale> {
  row = "{name},{mailbox.name.upper_ascii()}@Example.com"
  sales_list.read(book, row, EditionId(item.edition), day).sales
}

fn step_in_book(edit book: Book, step: Step, name: Str) {
  match step {
    :buy(mailbox, item, :form) => sales.record(edit book, Sale {
      name,
      email: address(mailbox.name),
      edition: EditionId(item.edition),
      delivery: :download,
      date: day,
    })
    :buy(mailbox, item, :list) => {
      sales.record_all(edit book, list_of(book, mailbox, item, name: name))
    }
    :buy(mailbox, item, :export) => {
      lines = export_of(mailbox, item, "Paid", name: name)
      shown = shop_import.preview(book, lines, Answers {}, [])
      if shown.counts().new_sales > 0 {
        shop_import.record(edit book, lines, Answers {}, [], shown)
      }
    }
    :move(was, now) => {
      sales.change_details(edit book, address(was.name), name, address(now.name)) catch _ { return }
    }
    :send => notices.mark_all_sent(edit book, notices.drafts(book), day)
    :forget(mailbox) => if book.former_addresses.get(address(mailbox.name)) is some(owner) {
      sales.forget_address(edit book, copy owner, address(mailbox.name))
    }
    :remove(mailbox) => if book.buyers.get(address(mailbox.name)) is some(buyer) {
      sales.remove_buyer(edit book, address(mailbox.name), notices.owed(book, buyer))
    }
  }
}

fn compare(book: Book, people: [Person]) {
  expect book.buyers.size == people.size
  for person in people {
    buyer = book.buyers[address(person.current.name)]
    expect buyer.name == person.name
    expect Set.of(book.former_addresses_of(address(person.current.name)))
      == Set.of(person.former.map(it => address(it.name)))
    expect buyer.purchases.map(it => Int(it.edition)).sorted()
      == person.bought.map(it => it.edition).sorted()
    expect notices.owed(book, buyer) == person.owed().map(it => News.correction(CorrectionId(it)))
  }

  for mailbox in Mailbox.all {
    for item in Item.all { compare_imports(book, people, mailbox, item) }
  }
}

// A row is a repeat exactly if that person has the sale, and a refund finds each one that they
// have.
fn compare_imports(book: Book, people: [Person], mailbox: Mailbox, item: Item) {
  held: List<Email> = people.filter(it => it.has(mailbox)).flat_map(person => {
    person.bought.filter(it => it == item).map(_ => address(person.current.name))
  })

  paid = shop_import.preview(book, export_of(mailbox, item, "Paid"), Answers {}, [])
  refunded = shop_import.preview(book, export_of(mailbox, item, "Refunded"), Answers {}, [])
  expect (paid.fates[0].outcome == :repeat) == not held.is_empty()
  expect list_of(book, mailbox, item).is_empty() == not held.is_empty()
  expect refunded.offers.map(it => it.sale.email) == held
}

// With three buyers to start from, most steps find someone.
const opening: List<Step> = [
  :buy(:home, :kep, :export),
  :send,
  :buy(:work, :yoke, :list),
  :buy(:club, :kep, :form),
]

test "each address means the person who has had it, however a sale or a refund comes in" (
  steps: List<Step>,
) {
  set_time_limit(2m)
  var book = Book { ..example.book(), buyers: Map() }, people = List<Person>()
  for at, step in opening + steps {
    name = "Name {at}"
    revise(edit book, it => step_in_book(edit it, step, name))
    step_in_model(edit people, step, name)
    compare(book, people)
  }
}
