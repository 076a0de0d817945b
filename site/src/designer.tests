// What the designer does in several screens' tests.
import test_tabs { BrowserTab, css }

with test_tabs

// The form is left open, to be added to and saved.
pub fn begin_correction(tab: BrowserTab, part: Str, wrong: Str = "96", right: Str = "98") {
  tab.visit("/#corrections")
  tab.click("Record a correction")
  tab.type("The mistake is in", part)
  for (field, text) in [("Where", "Sleeve cuff"), ("It says", wrong), ("It should say", right)] {
    tab.type(field, text)
  }
}

pub fn record_correction(tab: BrowserTab, part: Str) {
  begin_correction(tab, part)
  tab.click("Save and trace")
}

pub fn withdraw(tab: BrowserTab, number: Int) {
  tab.visit("/#corrections/{number}")
  tab.click("Withdraw")
  tab.click("Withdraw it")
}

pub fn open_letter(tab: BrowserTab, name: Str) {
  tab.visit("/#notices")
  tab.click(css(".recipients a", showing: name))
}

// Each buyer who has a notice, with what's in it.
pub fn waiting(tab: BrowserTab) -> List<Text> {
  tab.visit("/#notices")
  tab.texts(css(".recipients a > span:last-child"))
}
