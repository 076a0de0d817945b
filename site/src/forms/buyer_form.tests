import test_tabs { BrowserTab, css, open_tab }
import ../designer { counts, download_letters, mark_all, open_letter, owed, paste, saved, waiting }

with test_tabs

const header = "Date,Product,Name,Email,Status"
const anns_file = "{header}\n2024-03-09,Voe Kep,Ann Ure,ann@example.com,Paid"

fn import_file(tab: BrowserTab, export: Str) {
  paste(tab, export)
  tab.click("Record these sales")
}

fn preview_of(tab: BrowserTab, export: Str) -> Text {
  paste(tab, export)
  shown = counts(tab)
  tab.click("Cancel")
  shown
}

fn change_address(tab: BrowserTab, was: Str, now: Str) {
  tab.visit("/#buyers/{was}")
  tab.click("Edit")
  tab.type("Email", now)
  tab.click("Save buyer")
}

fn former_addresses(tab: BrowserTab, current: Str) -> List<Text> {
  tab.visit("/#buyers/{current}")
  tab.texts(css(".former li > div"))
}

// How many buyers hold a faulty copy, of how many.
fn holders(tab: BrowserTab) -> Text {
  tab.visit("/#desk")
  tab.texts(css(".stats dd"))[0]
}

// Ann has been told of No. 1 and No. 2, and has moved since.
fn tab_where_ann_has_moved() -> BrowserTab {
  tab = open_tab("/")
  import_file(tab, anns_file)
  download_letters(tab)
  mark_all(tab)
  change_address(tab, "ann@example.com", "ann@new.example.com")
  tab
}

test "a row under a buyer's old address is a repeat, even in a book that's restored" {
  set_time_limit(3m)
  tab = tab_where_ann_has_moved()
  expect former_addresses(tab, "ann@new.example.com") == ["ann@example.com"]
  expect preview_of(tab, anns_file).starts_with("0 new sales; 1 repeat;")
  expect holders(tab) == "8 of 11" and waiting(tab).is_empty()

  tab.visit("/#settings")
  tab.click("Download a backup")
  other = open_tab("/#settings", browser: "phone")
  other.add_file("backup.json", "application/json", tab.downloads()[1].body)
  other.type("Restore a backup", "backup.json")
  expect preview_of(other, anns_file).starts_with("0 new sales; 1 repeat;")
}

test "a refund under a buyer's old address finds their sale" {
  set_time_limit(2m)
  tab = tab_where_ann_has_moved()
  paste(tab, anns_file.replace("Paid", "Refunded"))
  expect tab.texts(css(".refunds label"))
    == ["Ann Ure: Voe Kep, first edition ann@new.example.com, PDF, Mar 9, 2024"]
  tab.click(css(".refunds label"))
  tab.click("Record these sales")
  expect holders(tab) == "7 of 11"
}

test "two entries that are joined don't come apart" {
  set_time_limit(3m)
  tab = open_tab("/")
  file = "{anns_file}\n2024-05-01,Gruting Yoke,Ann Ure,ann.ure@work.example.com,Paid"
  import_file(tab, file)
  change_address(tab, "ann.ure@work.example.com", "ann@example.com")
  download_letters(tab)
  mark_all(tab)
  expect preview_of(tab, file).starts_with("0 new sales; 2 repeats;") and waiting(tab).is_empty()

  change_address(tab, "ann@example.com", "ann@new.example.com")
  expect former_addresses(tab, "ann@new.example.com")
    == ["ann.ure@work.example.com", "ann@example.com"]
  expect preview_of(tab, file).starts_with("0 new sales; 2 repeats;")
}

test "a new sale under an old address is that buyer's, and their letter goes to the new one" {
  set_time_limit(2m)
  tab = tab_where_ann_has_moved()
  row = "2024-05-01,Gruting Yoke,A Ure"
  paste(tab, "{header}\n{row},ANN@example.com,Paid\n{row},ann@new.example.com,Paid")
  expect counts(tab).starts_with("1 new sale; 1 of Gruting Yoke, first edition; 1 repeat;")
  tab.click("Record these sales")
  expect holders(tab) == "8 of 11" and waiting(tab) == ["Ann Ure No. 3"]
  open_letter(tab, "Ann Ure")
  expect tab.texts(css(".envelope dd"))[0] == "ann@new.example.com"
}

test "a one-edition list and the sale form know a buyer by their old address" {
  set_time_limit(2m)
  tab = open_tab("/")
  change_address(tab, "jonas.brandt@example.com", "jonas@new.example.com")
  tab.visit("/#buyers")
  tab.click("Import sales")
  tab.type("Edition", "Voe-Mütze, German edition")
  tab.type("Its buyers, one to a row", "jonas.brandt@example.com")
  expect counts(tab) == "0 new sales; Skipping 1 row for a buyer who already has it."
  tab.click("Cancel")

  tab.click("Record a sale")
  tab.type("Name", "J Brandt")
  tab.type("Email", "Jonas.Brandt@example.com")
  expect tab.texts(css(".known")) == [
    "That was Jonas Brandt's address, so this joins their other purchases. Letters go to jonas@new.example.com.",
  ]
  tab.type("Edition", "Gruting Yoke, first edition")
  tab.click("Save sale")
  expect tab.count(css("tbody tr")) == 10 and owed(tab, "J") == ["Jonas Brandt No. 3"]
}

test "an address that's forgotten is free for someone else, and Undo brings it back" {
  set_time_limit(2m)
  tab = open_tab("/")
  file = "{header}\n2023-04-13,Voe Kep,Pat Nair,priya.nair@example.com,Paid"
  change_address(tab, "priya.nair@example.com", "priya@new.example.com")
  tab.click("Forget priya.nair@example.com")
  expect former_addresses(tab, "priya@new.example.com").is_empty()
  import_file(tab, file)
  expect owed(tab, "P").sorted() == ["Pat Nair No. 1 · No. 2", "Priya Nair No. 2"]

  for _ in 0..2 { tab.click("Undo") }
  expect former_addresses(tab, "priya@new.example.com") == ["priya.nair@example.com"]
  expect preview_of(tab, file).starts_with("0 new sales; 1 repeat;")
}

test "a double click forgets one address" {
  tab = open_tab("/")
  change_address(tab, "priya.nair@example.com", "p@example.com")
  change_address(tab, "p@example.com", "priya@example.com")
  tab.double_click("Forget priya.nair@example.com")
  expect former_addresses(tab, "priya@example.com") == ["p@example.com"]
}

test "a buyer can go back to a former address, but can't be given another buyer's" {
  tab = open_tab("/")
  change_address(tab, "priya.nair@example.com", "priya@new.example.com")
  change_address(tab, "priya@new.example.com", "priya.nair@example.com")
  expect former_addresses(tab, "priya.nair@example.com") == ["priya@new.example.com"]

  before = saved(tab)
  change_address(tab, "ruth.okafor@example.com", "Priya@new.example.com")
  expect tab.has_text(css("dialog [role=alert]"), "That's a former address of Priya Nair,")
  expect saved(tab) == before
}

test "forms that are open in other tabs go by the addresses as they are when each is saved" {
  set_time_limit(2m)
  (moving, joining, selling, importing) = (
    open_tab("/"),
    open_tab("/#buyers/ruth.okafor@example.com"),
    open_tab("/#buyers"),
    open_tab("/"),
  )
  joining.click("Edit")
  joining.type("Email", "priya.nair@example.com")
  selling.click("Record a sale")
  selling.type("Name", "Priya Nair")
  selling.type("Email", "priya.nair@example.com")
  selling.type("Edition", "Simmer Dim Hap, first edition")
  paste(importing, "{header}\n2024-05-01,Gruting Yoke,P Nair,priya.nair@example.com,Paid")

  change_address(moving, "priya.nair@example.com", "priya@new.example.com")
  joining.click("Save buyer")
  expect joining.has_text(css("dialog [role=alert]"), "That's a former address of Priya Nair,")
  selling.click("Save sale")
  importing.click("Record these sales")
  expect importing.has_text(css("dialog"), "Another tab has changed")
  importing.click("Record these sales")
  expect moving.count(css(".purchases li")) == 3 and holders(moving) == "7 of 10"
}

test "a buyer who is removed is forgotten wholly, after a warning that an import brings them back" {
  set_time_limit(2m)
  tab = tab_where_ann_has_moved()
  tab.click("Remove")
  expect tab.has_text(css("dialog"), "Importing a file with their sales will bring them back.")
  tab.click("Remove buyer")
  tab.visit("/#settings")
  tab.click("Download a backup")
  backup = tab.downloads()[1].text()
  expect backup.contains("priya.nair@") and not backup.contains("ann@")
  expect preview_of(tab, anns_file).starts_with("1 new sale;")
}

test "a letter that left before a change of address was redone is still marked" {
  set_time_limit(2m)
  tab = open_tab("/")
  change_address(tab, "priya.nair@example.com", "priya@new.example.com")
  tab.click("Undo")
  tab.visit("/#notices")
  for step in ["Download for mail merge", "Redo", "Mark all as sent", "They've been sent"] {
    tab.click(step)
  }

  expect waiting(tab) == []
}

// Morag is owed No. 1, No. 2 and a follow-up, and Callum No. 2 and No. 3.
test "redoing a move or a join keeps just the letters that making it afresh would" {
  set_time_limit(3m)
  now = each("morag@new.example.com", "callum.isbister@example.com")
  readers: List<Str> = each(["Morag"], ["Callum"], ["Morag", "Callum"], ["Callum", "Morag"])
  (afresh, redone) = (open_tab("/"), open_tab("/", browser: "phone"))
  change_address(redone, "morag.tulloch@example.com", now)
  redone.click("Undo")
  for tab in [afresh, redone] {
    for name in readers {
      open_letter(tab, name)
      tab.click("Copy")
    }
  }

  change_address(afresh, "morag.tulloch@example.com", now)
  redone.click("Redo")
  for tab in [afresh, redone] {
    tab.visit("/#notices")
    tab.click("Mark all as sent")
    tab.click("They've been sent")
  }

  expect waiting(redone) == waiting(afresh)
}

test "Undo doesn't pass a stranger's letter to the buyer who used to have that address" {
  set_time_limit(2m)
  tab = open_tab("/")
  change_address(tab, "priya.nair@example.com", "priya@new.example.com")
  tab.click("Forget priya.nair@example.com")
  import_file(tab, "{header}\n2023-04-13,Voe Kep,Pat Nair,priya.nair@example.com,Paid")
  open_letter(tab, "Pat Nair")
  for step in ["Copy", "Undo", "Undo", "Mark all as sent"] { tab.click(step) }
  expect not tab.is_visible("They've been sent") and owed(tab, "P") == ["Priya Nair No. 2"]
}
