// What the designer does in several screens' tests.
import test_tabs { BrowserTab, css }

with test_tabs

// These three leave the form open, to be added to and saved.
pub fn choose_part(tab: BrowserTab, part: Str) {
  tab.visit("/#corrections")
  tab.click("Record a correction")
  tab.type("The mistake is in", part)
}

pub fn type_wording(tab: BrowserTab, wrong: Str, right: Str) {
  for (field, text) in [("Where", "Sleeve cuff"), ("It says", wrong), ("It should say", right)] {
    tab.type(field, text)
  }
}

pub fn begin_correction(tab: BrowserTab, part: Str, wrong: Str = "96", right: Str = "98") {
  choose_part(tab, part)
  type_wording(tab, wrong, right)
}

pub fn record_correction(tab: BrowserTab, part: Str) {
  begin_correction(tab, part)
  tab.click("Save and trace")
}

pub fn withdraw(tab: BrowserTab, number: Int) {
  tab.visit("/#corrections/{number}")
  tab.click("Withdraw")
  tab.click("Withdraw it")
}

// Saves the form with the ticks that it starts with.
pub fn reissue(tab: BrowserTab, number: Int, label: Str) {
  tab.visit("/#corrections/{number}")
  tab.click("Reissue")
  tab.type("Which edition", label)
  tab.type("Published", "2026-12-01")
  tab.click("Save editions")
}

pub fn open_letter(tab: BrowserTab, name: Str) {
  tab.visit("/#notices")
  tab.click(css(".recipients a", showing: name))
}

pub fn download_letters(tab: BrowserTab) {
  tab.visit("/#notices")
  tab.click("Download for mail merge")
}

pub fn mark_all(tab: BrowserTab) {
  tab.visit("/#notices")
  tab.click("Mark all as sent")
  tab.click("They've been sent")
}

// Each buyer who has a notice, with what's in it.
pub fn waiting(tab: BrowserTab) -> List<Text> {
  tab.visit("/#notices")
  tab.texts(css(".recipients a > span:last-child"))
}

pub fn owed(tab: BrowserTab, name: Str) -> List<Text> {
  waiting(tab).filter(it => it.starts_with(name))
}

pub fn open_import(tab: BrowserTab) {
  tab.visit("/#buyers")
  tab.click("Import sales")
  tab.click("A shop's whole export")
}

// The form is left open.
pub fn paste(tab: BrowserTab, export: Str) {
  open_import(tab)
  tab.paste("The export, with its header", export)
}

// What an import's preview says.
pub fn counts(tab: BrowserTab) -> Text { tab.texts(css(".preview p, .preview li")).join("; ") }

pub fn saved(tab: BrowserTab) -> Text? { tab.stored(:unsent, "corrections-book") }

// What can become of No. 5, a correction to the yoke's M, before its letter or slip is marked.
pub type Afterthought = nothing | another | reworded | resized | renumbered | undone

pub fn correct_the_yoke(tab: BrowserTab, right: Str = "98") {
  begin_correction(tab, "Gruting Yoke", right: right)
  tab.click("Gruting Yoke, M")
  tab.click("Save and trace")
}

pub fn think_again(tab: BrowserTab, afterthought: Afterthought) {
  tab.visit("/#corrections/5")
  match afterthought {
    :nothing => {}
    :another => record_correction(tab, "Rowan tree chart")
    :reworded | :resized => {
      tab.click("Edit")
      if afterthought == :reworded {
        tab.type("It should say", "99")
      } else {
        tab.click("Gruting Yoke, L")
      }

      tab.click("Save and trace")
    }
    :renumbered | :undone => {
      tab.click(if afterthought == :undone { "Undo" } else { "Delete" })
      correct_the_yoke(tab, right: "99")
    }
  }
}

// The form is left open.
pub fn edit_entry(tab: BrowserTab, name: Str) {
  tab.visit("/#patterns")
  tab.click("Change {name}")
  tab.click("Edit")
}

// How each edition in a correction's family tree stands.
pub fn verdicts(tab: BrowserTab, number: Int) -> List<Text> {
  tab.visit("/#corrections/{number}")
  tab.texts(css(".node .standing"))
}
