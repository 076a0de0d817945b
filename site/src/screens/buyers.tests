import test_tabs { BrowserTab, css, open_tab }
import ../designer { record_correction, waiting }

with test_tabs

fn sell(tab: BrowserTab, name: Str, address: Str, edition: Str, got: Str = "A PDF") {
  tab.click("Record a sale")
  tab.type("Name", name)
  tab.type("Email", address)
  tab.type("Edition", edition)
  tab.type("They got", got)
  tab.type("Date", "2027-01-05")
  tab.click("Save sale")
}

fn row(tab: BrowserTab, name: Str) -> List<Text> { tab.texts(css("tbody tr", showing: name)) }

test "a second copy joins the same buyer, who doesn't hear the same thing again" {
  tab = open_tab("/#buyers")
  sell(tab, "P. Nair", " Priya.Nair@Example.com ", "Westside Collection, first printing")
  expect tab.count(css("tbody tr")) == 10
  expect row(tab, "Nair") == [
    "Priya Nair priya.nair@example.com Voe Kep, first edition; Westside Collection, first printing No. 2",
  ]
}

test "a copy sold with an old slip leaves the shelf, and its buyer is owed just the rest" {
  tab = open_tab("/#buyers")
  sell(
    tab,
    "Ina Smith",
    "ina+wool@example.com",
    "Voe Kep, first edition",
    got: "A copy from the shelf, with its slip",
  )
  tab.click("Ina Smith")
  expect tab.texts(css(".owed")) == ["Still to be told: No. 2. Open the notice"]
  expect tab.texts(css(".history li")) == ["No. 1 Voe Kep: Crown, round 1 By slip, Jan 5, 2027"]
  expect tab.texts(css(".purchases .badge")) == ["2 mistakes"]
  tab.click("Open the notice")
  expect tab.is_visible("Dear Ina Smith,")

  tab.visit("/#shelf")
  expect tab.value("Copies of Voe Kep, first edition") == "3"
}

test "a sale needs an address, and a change of edition drops a slip that it hasn't got" {
  tab = open_tab("/#buyers")
  sell(tab, "Ina", "ina", "Voe Kep, first edition", got: "A copy from the shelf, with its slip")
  expect tab.is_visible("Give an email address, such as ann@example.com.")
  tab.type("Email", "ina@example.com")
  expect tab.is_visible(css(".old-slip"))
  tab.type("Edition", "Gruting Yoke, first edition")
  expect tab.value("They got") == "slipped_copy" and not tab.is_visible(css(".old-slip"))
  tab.type("Edition", "Simmer Dim Hap, first edition")
  expect tab.value("They got") == "download"
}

test "picking a known buyer fills in their address" {
  tab = open_tab("/#buyers")
  tab.click("Record a sale")
  tab.type("Name", "haz")
  tab.click(css("[role=option]"))
  expect tab.value("Email") == "hazel.mouat@example.com" and tab.is_visible(css(".known"))
}

test "two entries for one person are joined, along with what each has heard" {
  tab = open_tab("/#buyers/annika.vogel@example.com")
  tab.click("Edit")
  tab.type("Email", "jonas.brandt@example.com")
  expect tab.is_visible("That's Jonas Brandt's address. Saving joins the two into one buyer.")
  tab.click("Save buyer")
  expect tab.texts(css("h1")) == ["Annika Vogel"] and tab.count(css(".purchases li")) == 3
  expect not tab.is_visible(css(".owed"))
}

test "striking out a sale drops its corrections, but not a follow-up" {
  tab = open_tab("/#buyers/morag.tulloch@example.com")
  tab.click("Strike out Westside Collection, first printing")
  tab.click("Strike out Voe Kep, first edition")
  expect tab.texts(css(".owed")) == ["Still to be told: No. 4 withdrawn. Open the notice"]

  tab.click("Remove")
  tab.click("Remove buyer")
  expect tab.count(css("tbody tr")) == 9 and row(tab, "Morag").is_empty()
}

test "a sale with a slip that's struck out, and entered again as a PDF, has told nobody" {
  tab = open_tab("/#buyers/ruth.okafor@example.com")
  (address, yoke) = ("ruth.okafor@example.com", "Gruting Yoke, first edition")
  sell(tab, "Ruth", address, yoke, got: "A copy from the shelf, with its slip")
  expect tab.count(css(".history li")) == 2 and not tab.is_visible(css(".owed"))

  tab.click("Strike out {yoke}")
  sell(tab, "Ruth", address, yoke)
  expect tab.texts(css(".owed")) == ["Still to be told: No. 2 · No. 3. Open the notice"]
  expect tab.count(css(".history li")) == 0
}

test "a double click strikes out one sale" {
  tab = open_tab("/#buyers/morag.tulloch@example.com")
  tab.double_click("Strike out Voe Kep, first edition")
  expect tab.count(css(".purchases li")) == 1
}

test "removing a buyer warns of a follow-up that they're still owed" {
  tab = open_tab("/#buyers/hazel.mouat@example.com")
  tab.click("Remove")
  expect tab.has_text(css("dialog"), "Hazel Mouat is still owed No. 4's withdrawal.")
  tab.click("Cancel")

  tab.visit("/#buyers/ruth.okafor@example.com")
  tab.click("Remove")
  expect tab.is_visible("Remove buyer") and not tab.has_text(css("dialog"), "owed")
}

test "the warning names all that's owed, and a buyer who is then owed more isn't removed" {
  (one, other) = (open_tab("/#notices"), open_tab("/"))
  one.click("Copy")
  one.visit("/#buyers/morag.tulloch@example.com")
  one.click("Remove")
  expect one.has_text(css("dialog"), "owed No. 1, No. 2 and No. 4's withdrawal. A letter to them")
  record_correction(other, "Simmer Dim Hap")
  one.click("Remove buyer")
  expect waiting(other)[0] == "Morag Tulloch No. 1 · No. 2 · No. 4 withdrawn · No. 5"
}

test "the warning says what's owed first, and then that a letter isn't marked" {
  tab = open_tab("/#notices/callum.isbister@example.com")
  tab.click("Copy")
  tab.visit("/#buyers/callum.isbister@example.com")
  tab.click("Remove")
  expect tab.texts(css("dialog p"))[0].starts_with(
    "Callum Isbister is still owed No. 2 and No. 3. A letter to them has left the page and isn't marked, so it may need a follow-up."
  )
}
