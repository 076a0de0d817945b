import test_tabs { BrowserTab, css, open_tab }
import ../designer { Afterthought, correct_the_yoke, record_correction, think_again }

with test_tabs

const reprint = "Westside Collection, reprint"

fn print_slips(tab: BrowserTab) {
  tab.visit("/#shelf")
  tab.click("Print slips for {reprint}")
  tab.click("Close")
}

// Returns what the pile then says.
fn press_done(tab: BrowserTab) -> Text {
  tab.visit("/#shelf")
  tab.click("Done for {reprint}")
  tab.texts(css(".job"))[3]
}

test "each pile says what to do, and shows its slip" {
  tab = open_tab("/#shelf")
  expect tab.texts(css(".pile h2")) == [
    "Voe Kep, first edition",
    "Gruting Yoke, first edition",
    "Voe Kep, second edition",
    "Westside Collection, reprint",
  ]
  expect tab.texts(css(".job")) == [
    "Replace the old slip in 4 copies.",
    "Every copy has its slip.",
    "No slip is needed.",
    "Put a slip in 6 copies.",
  ]
  expect tab.texts(css(".slip h3")) == [
    "No. 1: Voe Kep", "No. 2: Peerie star chart",
    "No. 2: Peerie star chart", "No. 3: Gruting Yoke",
    "No. 2: Peerie star chart",
  ]
}

test "a slip is printed for each copy that needs one, including new stock" {
  tab = open_tab("/#shelf")
  tab.type("Copies of Voe Kep, first edition", "7")
  tab.press("enter")
  expect tab.texts(css(".job"))[0] == "Replace the old slip in 4 copies, and put one in 3 more."
  tab.click("Print slips for Voe Kep, first edition")
  expect tab.count(css("dialog .slip")) == 7
  tab.click("Close")
  tab.click("Done for Voe Kep, first edition")
  expect tab.texts(css(".job"))[0] == "Every copy has its slip."

  tab.type("Copies of Voe Kep, first edition", "9")
  tab.press("enter")
  tab.click("Print slips for Voe Kep, first edition")
  expect tab.count(css("dialog .slip")) == 2
}

test "a count that isn't one changes nothing" {
  tab = open_tab("/#shelf")
  for typed in ["-1", "", "many", "10000"] {
    tab.type("Copies of Voe Kep, first edition", typed)
    tab.press("enter")
    expect tab.is_disabled("Undo")
  }
}

test "a translation's slip is in its language, and an unchecked one is flagged" {
  tab = open_tab("/#shelf")
  for edition in ["Voe-Mütze, German edition", "Voe-lue, Norwegian edition"] {
    tab.type("Edition", edition)
    tab.type("How many", "3")
    tab.click("Add to the shelf")
  }

  expect tab.has_text(css(".pile", showing: "Voe-Mütze"), "Krone, Runde 1")
  expect tab.texts(css(".held-back")) == ["Check this translation for No. 2 before you sell it."]
}

test "the screen behind the slips takes up no paper" {
  tab = open_tab("/#shelf")
  tab.resize(720, 960)
  tab.click("Print slips for {each("Gruting Yoke, first edition", "Westside Collection, reprint")}")
  tab.set_printing(true)
  expect tab.bounding_box(css("main")).height == 0.0
  expect tab.bounding_boxes(css("dialog .slip")).all(slip => slip.height > 100.0)
}

test "Done records the slip that was printed, and not a correction that came after" {
  tab = open_tab("/")
  print_slips(tab)
  record_correction(tab, "Simmer Dim Hap")
  expect press_done(tab) == "Replace the old slip in 6 copies."
  print_slips(tab)
  expect press_done(tab) == "Every copy has its slip."
}

test "whatever came after the printing, the copies have their slip just if it's the one printed" {
  set_time_limit(2m)
  tab = open_tab("/")
  correct_the_yoke(tab)
  print_slips(tab)
  printed = tab.texts(css(".slip", showing: reprint))
  think_again(tab, each(Afterthought.all))

  job = press_done(tab)
  expect (job == "Every copy has its slip.")
    == (tab.texts(css(".slip", showing: reprint)) == printed)
}

test "slips can be recorded after their correction is withdrawn, and then have to come out" {
  tab = open_tab("/")
  print_slips(tab)
  expect tab.count(css(".changed")) == 0
  tab.visit("/#corrections/2")
  for step in ["Withdraw", "Record a correction that changes it back", "Withdraw it"] {
    tab.click(step)
  }

  tab.visit("/#shelf")
  expect tab.count(css(".changed")) == 1
  tab.double_click("Done for {reprint}")
  expect tab.texts(css(".job"))[3] == "Take the old slip out of 6 copies."
}
