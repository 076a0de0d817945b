import test_tabs { css, open_tab }

with test_tabs

const rows =
  "Name,Email\nIna,ina@example.com\nPriya,priya.nair@example.com\nNobody,\nMay,may@example.com"

test "a list is previewed and recorded, and a second import adds nobody" {
  tab = open_tab("/#buyers")
  tab.click("Import sales")
  tab.type("Edition", "Voe Kep, first edition")
  tab.type("Its buyers, one to a row", rows)
  expect tab.texts(css(".preview p")) == [
    "2 new sales: Ina and May",
    "Skipping 1 row for a buyer who already has it.",
    "There's no email address, or more than one, in row 4. If a row has several, head the right column “Buyer email”.",
  ]
  tab.click("Record these sales")
  expect tab.texts(css("tbody tr", showing: "may@"))
    == ["May may@example.com Voe Kep, first edition No. 1 · No. 2"]

  tab.click("Import sales")
  tab.type("Edition", "Voe Kep, first edition")
  tab.add_file("sales.csv", "text/csv", rows.bytes)
  tab.type("Open a CSV file", "sales.csv")
  expect tab.texts(css(".preview p"))[0] == "0 new sales"
  tab.click("Record these sales")
  expect tab.is_visible("There are no new sales in that list.")
}
