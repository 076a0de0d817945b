import test_tabs { css, open_tab, role, wait }

with test_tabs

test "the desk has the example's figures, and how each edition stands" {
  tab = open_tab("/")
  expect tab.texts(css(".stats dd")) == ["7 of 10", "6", "10", "1"]
  expect tab.texts(css(".standing-chart tbody tr")) == [
    "Voe Kep, first edition 3 Faulty Faulty Never had it",
    "Voe-Mütze, German edition 2 Faulty Faulty Never had it",
    "Gruting Yoke, first edition 2 Never had it Faulty Faulty",
    "Simmer Dim Hap, first edition 2 Never had it Never had it Never had it",
    "Westside Collection, first printing 1 Faulty Faulty Other sizes",
    "Voe Kep, second edition 1 Fixed Fixed Never had it",
    "Voe-lue, Norwegian edition 1 Fixed To check Never had it",
    "Westside Collection, reprint 1 Fixed Faulty Other sizes",
  ]
}

test "the desk lists what there is to do, until it's all done" {
  set_time_limit(2m)
  tab = open_tab("/")
  expect tab.texts(css(".job")) == [
    "Check a translation Does Voe-lue, Norwegian edition have the mistake in No. 2?",
    "Send 6 notices 2 of them follow up a withdrawn correction.",
    "Voe Kep, first edition Replace the old slip in 4 copies.",
    "Westside Collection, reprint Put a slip in 6 copies.",
  ]

  for step in [
    "Check a translation", "It's right", "Desk",
    "Send 6 notices", "Download for mail merge", "Mark all as sent", "They've been sent", "Desk",
    "Voe Kep, first edition", "Done for Voe Kep, first edition",
    "Done for Westside Collection, reprint", "Desk",
  ] {
    tab.click(step)
  }

  expect tab.is_visible("Nothing is waiting. Back to the knitting.")
  expect tab.texts(css(".stats dd")) == ["7 of 10", "0", "0", "0"]
}

test "a new book goes from its first pattern to its first notice" {
  set_time_limit(2m)
  tab = open_tab("/")
  tab.click("Start my own book")
  tab.click("List a pattern")
  tab.click("Add a pattern")
  tab.type("Name", "Skerry Mitts")
  tab.type("Sizes", "S, L")
  tab.click("Save pattern")
  expect tab.texts(css(".pattern .sizes")) == ["S and L"]

  tab.click("Add an edition")
  tab.type("Title", "Skerry Mitts")
  tab.type("Which edition", "leaflet")
  tab.click(css("dialog label", text: "Skerry Mitts"))
  tab.click("Save edition")

  tab.click(role(:link, "Buyers"))
  tab.click("Record a sale")
  tab.type("Name", "Ina")
  tab.type("Email", "ina@example.com")
  tab.type("Edition", "Skerry Mitts, leaflet")
  tab.click("Save sale")

  tab.click("Desk")
  expect tab.count(css(".first-steps .success")) == 3
  tab.click("Record a correction")
  tab.type("The mistake is in", "Skerry Mitts")
  tab.click("Skerry Mitts, L")
  for (field, text) in [("Where", "Cuff"), ("It says", "48"), ("It should say", "52")] {
    tab.type(field, text)
  }

  tab.click("Save and trace")
  wait(4s)  // The toasts go, and uncover the table.
  tab.click("Not yet")
  expect tab.texts(css(".entry"))
    == ["No. 1: Skerry Mitts Size L In Skerry Mitts, leaflet Cuff It says 48 It should say 52"]
}

test "each screen says so when it's empty" {
  set_time_limit(2m)
  tab = open_tab("/")
  tab.click("Start my own book")
  for screen in ["Corrections", "Notices", "Shelf", "Patterns", "Buyers"] {
    tab.click(screen)
    expect tab.count(css("main .empty")) == 1
  }
}

test "every screen fits a phone" {
  set_time_limit(2m)
  tab = open_tab("/")
  tab.resize(360, 740)
  for screen in [
    "desk", "corrections", "corrections/2", "notices", "shelf", "patterns", "buyers",
    "buyers/morag.tulloch@example.com", "settings",
  ] {
    tab.visit("/#" + screen)
    expect not tab.overflows_horizontally(css("html"))
  }
}

test "no run of clicks and keys breaks a screen" {
  set_time_limit(3m)
  screen = each("desk", "corrections/2", "notices", "shelf", "patterns", "buyers")
  open_tab("/#" + screen).run_random_steps(60)
}

test "Ctrl+Z undoes a change, but not from behind a form" {
  tab = open_tab("/#corrections/2")
  tab.click("It's right")
  tab.click("Withdraw")
  tab.press_in("Cancel", "ctrl+z")
  tab.click("Cancel")
  expect not tab.is_visible("It's right")
  tab.press("ctrl+z")
  expect tab.is_visible("It's right")
  tab.press("ctrl+shift+z")
  expect not tab.is_visible("It's right")
}

test "a double click on any button that changes the book makes one change" {
  set_time_limit(2m)
  (screen, button) = each(
    ("buyers/annika.vogel@example.com", "Strike out Voe-Mütze, German edition"),
    ("corrections/2", "It's right"),
    ("corrections/2", "It has the mistake"),
    ("notices", "Mark as sent"),
    ("shelf", "Done for Voe Kep, first edition"),
  )
  tab = open_tab("/#" + screen)
  tab.double_click(button)
  tab.click("Undo")
  expect tab.is_disabled("Undo")
}

test "no form saves over what another tab has changed since it opened" {
  set_time_limit(2m)
  (screen, menu, field, save) = each(
    ("patterns", "Change Voe Kep", ("Name", "Kep"), "Save pattern"),
    ("patterns", "Change Voe Kep, first edition", ("Title", "Kep"), "Save edition"),
    ("corrections/1", "", ("It first appeared in", "Voe Kep, second edition"), "Save and trace"),
    ("buyers/ruth.okafor@example.com", "", ("Name", "Ruth Ure"), "Save buyer"),
  )
  (one, other) = (open_tab("/#" + screen), open_tab("/#" + screen))
  for tab in [one, other] {
    if not menu.is_empty() { tab.click(menu) }
    tab.click("Edit")
  }

  other.type(field.0, field.1)
  other.click(save)
  saved = other.stored(:unsent, "corrections-book")
  one.click(save)
  expect saved is not none and one.stored(:unsent, "corrections-book") == saved
  expect one.has_text(css("dialog"), "Another tab has changed this")
}

test "README.md's example runs as shown, from a correction to a letter and a slip" {
  set_time_limit(2m)
  tab = open_tab("/")
  tab.click("Record a correction")
  tab.type("The mistake is in", "Gruting Yoke")
  tab.click("Gruting Yoke, M")
  tab.type("Where", "Hem")
  tab.type("It says", "Cast on 96 sts.")
  tab.type("It should say", "Cast on 98 sts.")
  expect tab.is_visible("This reaches 3 editions, held by 4 buyers.")
  tab.click("Save and trace")
  expect tab.texts(css(".node.faulty .names")) == [
    "Gruting Yoke first edition",
    "Westside Collection first printing",
    "Westside Collection reprint",
  ]

  tab.click(css("nav a", showing: "Notices"))
  tab.click(css(".recipients a", showing: "Tomoko Sato"))
  tab.click("Copy")
  expect tab.copied() == """
    Dear Tomoko Sato,

    I've found a mistake in what you bought from me.

    No. 5: Gruting Yoke
    Size M
    In Gruting Yoke, first edition
      Hem
      It says: Cast on 96 sts.
      It should say: Cast on 98 sts.

    With apologies, and happy knitting,
    Ishbel Leask
    """
  tab.click("Mark as sent")
  expect not tab.has_text(css(".recipients"), "Tomoko Sato")

  tab.click(css("nav a", showing: "Shelf"))
  expect tab.texts(css(".job"))[3] == "Put a slip in 6 copies."
  tab.click("Print slips for Westside Collection, reprint")
  slip = [
    "Errata Westside Collection, reprint",
    "No. 2: Peerie star chart All sizes Row 7, stitch 4 It says Moorit It should say Shetland white",
    "No. 5: Gruting Yoke Size M Hem It says Cast on 96 sts. It should say Cast on 98 sts.",
    "With apologies, Ishbel Leask",
  ]
  expect tab.texts(css("dialog .slip")) == List.filled(6, slip.join(" "))
  tab.click("Close")
  tab.click("Done for Westside Collection, reprint")
  expect tab.texts(css(".job"))[3] == "Every copy has its slip."
}
