fn date_in(cell: Str, order: DateOrder?) -> Text? { read(cell).date(order).map(it => "{it}") }

test "a date with its year first needs no order, whatever time follows" {
  time = each("", " 14:10", "T23:59:59-08:00", ", 2:10 pm", "\u{a0}14:10")
  cell = "{each("2026-03-09", "2026/3/9")}{time}"
  expect not read(cell).needs_order()
  expect date_in(cell, each(none, some(DateOrder.day_first), some(DateOrder.month_first)))
    == "2026-03-09"
}

test "a date with its year last is read only in the order that's given" {
  cell = "{each("09/03/2026", "9.3.2026", "09/03/26", "9-3-26")}{each("", " 14:10", ", 9.30")}"
  expect read(cell).needs_order() and date_in(cell, none) is none
  expect date_in(cell, :day_first) == "2026-03-09" and date_in(cell, :month_first) == "2026-09-03"
}

test "a year of two digits is from 1969 to 2068" {
  expect ["1/1/00", "1/1/68", "1/1/69"].filter_map(cell => date_in(cell, :day_first))
    == ["2000-01-01", "2068-01-01", "1969-01-01"]
}

test "a missing, impossible or garbled date is no date" {
  cell = each(
    "",
    "soon",
    "31/02/2026",
    "29/02/2026",
    "2026-02-30",
    "0000-00-00",
    "13/13/2026",
    "09/03",
    "09/03/202",
    "09/03/20x6",
    "09/03.2026",
    "9.3.20.26",
    "2026-03-091",
    "20260309",
    "14:10",
    "99999999999999999999/1/1",
  )
  expect date_in(cell, each(DateOrder.all)) is none
}

test "a day isn't swapped with its month to make a date that exists" {
  expect date_in("22/04/2023", :month_first) is none and date_in("04/22/2023", :day_first) is none
}

test "any date reads back, however it's written" (date: Date) {
  (year, month, day) = (date.year.zero_pad(4), date.month, date.day)
  expect read("{date}").date(none) == date
  expect read("{day}.{month}.{year}").date(:day_first) == date
  expect read("{month}/{day}/{year} 0:00").date(:month_first) == date
}

test "any text is read or found unreadable" (cell: Text) {
  expect read(cell).date(none) is none or not read(cell).needs_order()
}
