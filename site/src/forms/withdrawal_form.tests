import test_tabs { css, open_tab }

with test_tabs

test "a withdrawal is followed up with those who were told, and comes off the slips" {
  tab = open_tab("/#corrections/3")
  tab.click("Withdraw")
  expect tab.has_text(css(".outcome"), "for the 1 buyer who was told.")
  expect not tab.is_visible(css(".reversal"))
  tab.type("Why, for the follow-up", "62 was right.")
  tab.click("Withdraw it")
  expect tab.texts(css(".holders tbody tr")) == ["Tomoko Sato Gruting Yoke, first edition Not yet"]

  tab.click("Not yet")
  expect tab.texts(css(".entry h3")) == ["No. 3 is withdrawn: Gruting Yoke"]
  expect tab.texts(css(".entry > .detail")) == ["Size XL", "62 was right."]
  expect tab.texts(css(".recipients a", showing: "Callum"))[0].ends_with("Isbister No. 2")

  tab.visit("/#shelf")
  expect tab.texts(css(".job"))[1] == "Replace the old slip in 9 copies."
}

test "the editions that printed a withdrawn change get a correction of their own" {
  tab = open_tab("/#corrections/1")
  tab.click("Withdraw")
  expect tab.texts(css(".reversal p")) == [
    "The change was printed in Voe Kep, second edition; Voe-lue, Norwegian edition; Westside Collection, reprint.",
  ]
  tab.click("Withdraw it")
  tab.visit("/#corrections/5")
  expect tab.texts(css("ins"))[0] == "(K10, k2tog) to end. 144 sts."
  expect tab.texts(css(".holders tbody td:first-child"))
    == ["Elspeth Jamieson", "Ruth Okafor", "Solveig Haugen"]
}

test "with its box cleared nothing is changed back, and slips with nothing left come out" {
  set_time_limit(2m)
  tab = open_tab("/#corrections/1")
  for number in [1, 2] {
    tab.visit("/#corrections/{number}")
    tab.click("Withdraw")
    tab.click("Record a correction that changes it back")
    tab.click("Withdraw it")
  }

  tab.visit("/#corrections")
  expect tab.count(css(".correction")) == 4
  tab.visit("/#shelf")
  expect tab.texts(css(".job"))[0] == "Take the old slip out of 4 copies."
  tab.click("Done for Voe Kep, first edition")
  expect tab.texts(css(".job"))[0] == "No slip is needed."
}

test "a translation that's still to check isn't said to have printed the change" {
  tab = open_tab("/#corrections/2")
  tab.click("Withdraw")
  expect tab.texts(css(".reversal p"))[0] == "The change was printed in Voe Kep, second edition."
  tab.click("Withdraw it")
  expect tab.is_disabled(css("[aria-label=Undo]"))

  for step in ["Cancel", "It has the mistake", "Withdraw", "Withdraw it"] { tab.click(step) }
  tab.visit("/#corrections/5")
  expect tab.texts(css(".holders tbody td:first-child")) == ["Ruth Okafor"]
}
