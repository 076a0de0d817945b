import test_tabs { css, open_tab }

with test_tabs

test "a backup brings the book back, and another file is refused" {
  set_time_limit(2m)
  tab = open_tab("/#settings")
  tab.type("Your name", "Jess Tait")
  tab.press("enter")
  tab.click("Download a backup")
  tab.add_file("backup.json", "application/json", tab.downloads()[0].body)
  tab.add_file("other.json", "application/json", "\{}".bytes)

  tab.type("Restore a backup", "other.json")
  expect tab.is_visible("That file isn't a backup of a corrections book.")

  tab.click("Start an empty book")
  tab.click("Cancel")
  expect tab.value("Your name") == "Jess Tait"
  tab.click("Start an empty book")
  tab.click("Replace it")
  expect tab.texts(css(".stats dd")) == ["0 of 0", "0", "0", "0"]

  tab.click("Signature and backup")
  tab.type("Restore a backup", "backup.json")
  tab.click("Replace it")
  tab.visit("/#notices")
  expect tab.texts(css(".closing")) == ["With apologies, and happy knitting, Jess Tait"]
}

test "a saved book that can't be read is offered as a file" {
  tab = open_tab("/#settings")
  expect not tab.is_visible("Download it")
  tab.store(:unsent, "corrections-book", "damaged")
  tab.reload()
  tab.click("Download it")
  expect tab.downloads()[0].text() == "damaged"
}

test "a change that can't be saved is said to be so, and is in the backup" {
  tab = open_tab("/#settings")
  tab.set_storage_full(true)
  tab.type("Your name", "Jess Tait")
  tab.press("enter")
  expect not tab.is_visible("Changed the signature.")
  tab.click("Download a backup now")
  expect backup.read(tab.downloads()[0].text())?.designer == "Jess Tait"

  tab.set_storage_full(false)
  tab.type("Your name", "Jessie Tait")
  tab.press("enter")
  expect tab.is_visible("Changed the signature.") and not tab.is_visible("Download a backup now")
}

test "the browser asks before a change that couldn't be saved is left behind" {
  tab = open_tab("/#notices")
  is_full = each(true, false)
  tab.set_storage_full(is_full)
  tab.click("Mark as sent")
  tab.reload()
  expect tab.browser_messages().has("Leave site?") == is_full
}

test "copying a letter leaves the example untouched, with nothing to undo or to lose" {
  tab = open_tab("/#notices")
  tab.click("Copy")
  expect tab.is_disabled("Undo")
  tab.click("Desk")
  tab.click("Start my own book")
  expect tab.texts(css(".stats dd"))[0] == "0 of 0"
}

test "copying a letter doesn't save the example over a book that can't be read" {
  tab = open_tab("/#notices")
  tab.store(:unsent, "corrections-book", "damaged")
  tab.reload()
  tab.click("Copy")
  expect tab.stored(:unsent, "corrections-book") == "damaged" and tab.is_visible("Download it")
}
