import ./fixtures { add_buyer, address, day, hat_book }

fn sales_in(text: Str) -> List<Text> {
  read(hat_book(), text, EditionId(1), day).sales.map(it => "{it.name} {it.email} {it.date}")
}

test "cells are told apart by their looks, in any order" {
  expect sales_in("Ann Ure, Ann@Example.com, 2025-03-04\n2025-05-06T10:00Z,bo@example.com,17\n")
    == ["Ann Ure ann@example.com 2025-03-04", "bo bo@example.com 2025-05-06"]
  expect sales_in("Ann\tann@example.com\nBo\tbo@example.com")
    == ["Ann ann@example.com 2026-01-01", "Bo bo@example.com 2026-01-01"]
  expect sales_in("").is_empty()
}

test "a header picks the buyer's columns" {
  text = "Product name,Seller email,Buyer mailing address,Buyer e-mail,Full name,Date\nHat,me@example.com,Walls,ann@example.com,\"Ure, Ann\",2025-03-04"
  expect sales_in(text) == ["Ure, Ann ann@example.com 2025-03-04"]
}

test "repeats and rows with no address are counted, and not recorded" {
  var book = hat_book()
  add_buyer(edit book, "ann", [1])
  add_buyer(edit book, "bo", [2])
  text = "ann@example.com\nbo@example.com\nCy\nBO@example.com"
  list = read(book, text, EditionId(1), day)
  expect (list.sales.map(it => it.name), list.repeats, list.unread) == (["bo"], 2, [3])
}

test "a buyer's former and current addresses are one, in a list or in a row" {
  var book = hat_book()
  add_buyer(edit book, "ann", [2])
  sales.change_details(edit book, address("ann"), "Ann", address("ure"))
  text = "ANN@example.com\nure@example.com\nann@example.com,ure@example.com"
  list = read(book, text, EditionId(1), day)
  expect (list.sales.map(it => it.email), list.repeats, list.unread) == ([address("ure")], 2, [])
}

test "any text is read or refused" (text: Text) {
  list = read(hat_book(), text, EditionId(1), day) catch _ { return }
  expect list.sales.all(sale => not sale.name.is_empty())
}

test "a header is found under a title" {
  text =
    "Sales for March\nProduct,Seller email,Buyer email,Name\nHat,me@example.com,ann@example.com,Ann"
  expect sales_in(text) == ["Ann ann@example.com 2026-01-01"]
  expect sales_in("Email list,\nName,Email\nCy,no email\nAnn,ann@example.com") == sales_in(text)
}

test "a row with several addresses isn't taken to be its first" {
  expect sales_in("me@example.com,ann@example.com\nme@example.com,bo@example.com").is_empty()
  expect sales_in("Name,Shop email,Contact email\nAnn,me@example.com,ann@example.com").is_empty()
}

table Heading | title: Str {
  buyer       | "Buyer email"
  plain       | "Email"
  contact     | "Contact email"
}

table Extra | title: Str     | cell: Str {
  product   | "Product"      | "Hat"
  seller    | "Seller email" | "me@example.com"
  shop      | "Shop email"   | "me@example.com"
  date      | "Date"         | "2025-03-04"
}

test "however a list is laid out, each row is its buyer's sale or is reported" (
  before: List<Extra>,
  after: List<Extra>,
  heading: Heading?,
  has_title: Bool,
) {
  var lines: List<Text> = if has_title { ["Sales for March"] } else { [] }
  if heading is some(it) {
    lines.push((before.map(x => x.title) + [it.title] + after.map(x => x.title)).join(","))
  }

  buyers: List<Str> = ["ann@example.com", "bo@example.com"]
  for buyer in buyers {
    lines.push((before.map(x => x.cell) + [buyer] + after.map(x => x.cell)).join(","))
  }

  extras = before + after
  is_unclear = match heading {
    none => extras.has(:seller) or extras.has(:shop)
    some(it) => it == :contact and extras.has(:shop)
  }

  list = read(hat_book(), lines.join("\n"), EditionId(1), day)
  expect list.repeats == 0
  expect list.sales.map(it => "{it.email}").join(" ")
    == if is_unclear { "" } else { buyers.join(" ") }
  expect [lines.size - 1, lines.size].all(row => list.unread.has(row) == is_unclear)
}

test "a buyer with no email isn't taken for a header, wherever they are in the list" {
  var lines: List<Text> = ["Dot,", "Ann,ann@example.com"]
  lines.insert(each(0..=2), "Cy,{each("no email", "No e-mail given")}")
  list = read(hat_book(), lines.join("\n"), EditionId(1), day)
  expect (list.sales.map(it => it.name), list.unread.size) == (["Ann"], 2)
}
