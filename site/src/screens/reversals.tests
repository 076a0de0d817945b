// What a reversal and a replacement say together, in letters and on slips.
import test_tabs { BrowserTab, css, open_tab }
import ../designer { begin_correction, open_letter, owed, paste, withdraw }

with test_tabs

const says_144 = "(K10, k2tog) to end. 144 sts."
const says_150 = "(K11, k2tog) to end. 150 sts."
const says_156 = "(K12, k2tog) to end. 156 sts."
const crown = "Crown, round 1"
const in_second = "In Voe Kep, second edition {crown}"
const in_place = "This takes the place of No. 5, in just the sizes and copies named here."

fn replace_the_crown(tab: BrowserTab, sizes: [Str] = ["Adult", "Large"]) {
  begin_correction(tab, "Voe Kep", wrong: says_144, right: says_150)
  tab.type("Where", crown)
  for size in sizes { tab.click("Voe Kep, {size}") }
  tab.type("It replaces", "No. 1, {crown}")
  tab.click("Save and trace")
}

fn entries(tab: BrowserTab, name: Str) -> List<Text> {
  open_letter(tab, name)
  tab.texts(css(".entry"))
}

fn send(tab: BrowserTab, name: Str) {
  open_letter(tab, name)
  for step in ["Copy", "Mark as sent"] { tab.click(step) }
}

fn second_slip(tab: BrowserTab) -> List<Text> {
  tab.visit("/#shelf")
  tab.texts(css(".pile:nth-child(3) .entry"))
}

test "a replacement takes the reversal's place, and quotes what each copy printed" {
  set_time_limit(2m)
  tab = open_tab("/#corrections/1")
  tab.click("Withdraw")
  changes_back = each(true, false)
  if not changes_back { tab.click("Record a correction that changes it back") }
  tab.click("Withdraw it")
  replace_the_crown(tab)

  heading = "No. {if changes_back { 6 } else { 5 }}: Voe Kep Sizes Adult and Large"
  change = "It says {says_156} It should say {says_150}"
  expect entries(tab, "Ruth") == ["{heading} {in_second} {change}"]
  expect second_slip(tab) == ["{heading} {crown} {change}"]
  expect entries(tab, "Priya").last()
    == "{heading} In Voe Kep, first edition {crown} It says {says_144} It should say {says_150}"

  if changes_back {
    tab.visit("/#corrections/5")
    expect tab.texts(css(".displaced"))
      == ["No. 6 takes its place, in the copies and sizes that it covers."]
    expect not tab.is_visible("Not yet")
  }
}

test "the reversal stays for a size that its replacement leaves out" {
  set_time_limit(2m)
  tab = open_tab("/")
  withdraw(tab, 1)
  replace_the_crown(tab, sizes: ["Adult"])
  expect entries(tab, "Ruth") == [
    "No. 5: Voe Kep Size Large {in_second} It says {says_156} It should say {says_144}",
    "No. 6: Voe Kep Size Adult {in_place} {in_second} It says {says_156} It should say {says_150}",
  ]
  expect second_slip(tab) == entries(tab, "Ruth").map(it => it.replace(in_second, crown))
  send(tab, "Ruth")
  expect owed(tab, "Ruth").is_empty()
}

test "someone who had the reversal is told what takes its place, and has it back after" {
  set_time_limit(2m)
  tab = open_tab("/")
  withdraw(tab, 1)
  send(tab, "Ruth")
  replace_the_crown(tab)
  expect owed(tab, "Ruth") == ["Ruth Okafor No. 6"]
  expect entries(tab, "Ruth") == [
    "No. 6: Voe Kep Sizes Adult and Large {in_place} {in_second} It says {says_156} It should say {says_150}",
  ]

  send(tab, "Ruth")
  expect owed(tab, "Ruth").is_empty()
  withdraw(tab, 6)
  expect entries(tab, "Ruth") == [
    "No. 6 is withdrawn: Voe Kep Sizes Adult and Large {in_second} Ignore {says_150} Keep to {says_144}",
  ]
}

test "someone who had both before either was marked is then told which to keep to" {
  set_time_limit(2m)
  tab = open_tab("/")
  withdraw(tab, 1)
  open_letter(tab, "Ruth")
  tab.click("Copy")
  replace_the_crown(tab)
  send(tab, "Ruth")
  expect entries(tab, "Ruth")
    == ["No. 6: Voe Kep Sizes Adult and Large {in_place} {in_second} Keep to {says_150}"]
  expect tab.is_visible("A knitting pattern correction is withdrawn (Ishbel Leask)")
  expect tab.is_visible("I have to take back a correction that I gave you.")
  send(tab, "Ruth")
  expect (tab.copied() else "").contains("  {crown}\n  Keep to: {says_150}\n\nWith apologies")
  expect owed(tab, "Ruth").is_empty()
  tab.visit("/#buyers/ruth.okafor@example.com")
  expect tab.texts(css(".history a")) == ["No. 5", "No. 6"] and not tab.is_visible(css(".owed"))
}

test "an edition that's reissued with the replacement isn't sent the reversal" {
  set_time_limit(2m)
  tab = open_tab("/")
  withdraw(tab, 1)
  replace_the_crown(tab)
  tab.click("Reissue")
  tab.type("Which edition", "revised")
  tab.click("Save editions")
  paste(tab, "Date,Product,Name,Email\n2027-03-02,Voe Kep,Ann Ure,ann@example.com")
  tab.click("Record these sales")
  expect tab.is_visible("Recorded 1 sale.") and owed(tab, "Ann Ure").is_empty()
}
