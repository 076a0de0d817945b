import test_tabs { css, open_tab, role }
import ../designer { begin_correction, choose_part, open_letter, type_wording, withdraw }

with test_tabs

test "the form shows a correction's reach as its sizes and origin change" {
  tab = open_tab("/")
  choose_part(tab, "Gruting Yoke")
  expect tab.texts(css(".reach")) == ["This reaches 3 editions, held by 4 buyers."]
  tab.click("Gruting Yoke, XL")
  expect tab.texts(css(".reach")) == ["This reaches 1 edition, held by 2 buyers."]
  tab.click("Gruting Yoke, M")
  tab.type("It first appeared in", "Westside Collection, first printing")
  expect tab.texts(css(".reach")) == ["This reaches 2 editions, held by 2 buyers."]

  // The yoke's sizes mustn't linger once another part is chosen.
  tab.type("The mistake is in", "Crown wheel chart")
  expect tab.texts(css(".reach")) == ["This reaches 6 editions, held by 7 buyers."]
}

test "a new correction is traced, and joins the notices" {
  tab = open_tab("/")
  choose_part(tab, "Peerie star chart")
  expect tab.is_visible("This chart is shared by Voe Kep and Gruting Yoke.")
  tab.click("Gruting Yoke, XL")
  type_wording(tab, "Start at stitch 3", "Start at stitch 5")
  tab.click("Save and trace")
  expect tab.texts(css(".scope"))[0].starts_with("Size XL of Gruting Yoke.")
  expect tab.texts(css(".node.faulty h3")) == ["Gruting Yoke"]
  expect tab.texts(css(".holders tbody td:first-child")) == ["Callum Isbister", "Tomoko Sato"]
}

test "sizes are named in the pattern's order" {
  tab = open_tab("/")
  choose_part(tab, "Gruting Yoke")
  for size in ["XL", "S", "L"] { tab.click("Gruting Yoke, {size}") }
  type_wording(tab, "4", "5")
  tab.click("Save and trace")
  expect tab.texts(css(".scope")) == ["Sizes S, L and XL"]
}

test "a wording that's unfinished or changes nothing is refused, and the typing stays" {
  tab = open_tab("/")
  begin_correction(tab, "Voe Kep", wrong: "96 sts", right: " 96 sts ")
  tab.click("Save and trace")
  expect tab.texts(role(:alert)).has("The English wording is the same before and after.")

  tab.type("It should say", "98 sts")
  tab.click(css("summary", showing: "German"))
  tab.type("Where in German", "Runde 3")
  tab.click("Save and trace")
  expect tab.is_visible("The German wording needs a place, what it says and what it should say.")
  expect tab.value("It says") == "96 sts"

  tab.click("Cancel")
  expect tab.count(css(".correction")) == 4
}

test "one that has gone out can gain a translation, but can't be reworded or deleted" {
  tab = open_tab("/#corrections/2")
  expect not tab.is_visible("Delete")
  tab.click("Edit")
  expect tab.is_disabled("It should say") and tab.is_disabled("The mistake is in")
  expect tab.texts(css(".reach")) == ["This reaches 5 editions, held by 7 buyers."]
  tab.click(css("summary", showing: "German"))
  tab.type("Where in German", "Reihe 7")
  tab.type("It says in German", "Braun")
  tab.type("It should say in German", "Weiß")
  tab.click("Save and trace")
  expect tab.count(css(".node.fixed")) == 1

  tab.visit("/#notices/annika.vogel@example.com")
  expect tab.is_visible("Weiß") and tab.count(css(".missing-wording")) == 0
}

test "a translation that has reached its readers is settled, and one that hasn't can be reworded" {
  tab = open_tab("/#corrections/1")
  for count in ["165 m", "156 m"] {
    tab.click("Edit")
    for language in ["German", "Norwegian"] { tab.click(css("summary", showing: language)) }
    expect tab.is_disabled("It should say in German")
    tab.type("Where in Norwegian", "Topp")
    tab.type("It says in Norwegian", "144 m")
    tab.type("It should say in Norwegian", count)
    tab.click("Save and trace")
    expect tab.is_visible(count)
  }
}

test "one that nobody has heard of can be deleted" {
  tab = open_tab("/")
  begin_correction(tab, "Simmer Dim Hap", wrong: "4", right: "5")
  tab.click("Save and trace")
  tab.click("Delete")
  expect tab.count(css(".correction")) == 4
}

test "moving a new correction's origin to the German edition keeps both its wordings" {
  tab = open_tab("/")
  begin_correction(tab, "Voe Kep", wrong: "96 sts", right: "98 sts")
  tab.click(css("summary", showing: "German"))
  tab.type("Where in German", "Runde 3")
  tab.type("It says in German", "96 M")
  tab.type("It should say in German", "98 M")
  tab.type("It first appeared in", "Voe-Mütze, German edition")
  tab.click("Save and trace")
  expect tab.texts(css(".columns .eyebrow")) == ["In English · Sleeve cuff", "In German · Runde 3"]
}

test "the form says which language its main wording will be saved in" {
  tab = open_tab("/")
  choose_part(tab, "Voe Kep")
  expect tab.texts(css(".main-language")) == ["Wording in English"]
  tab.type("It first appeared in", "Voe-Mütze, German edition")
  expect tab.texts(css(".main-language")) == ["Wording in German"]
}

test "a stray Escape doesn't throw away a wording" {
  tab = open_tab("/")
  begin_correction(tab, "Voe Kep", wrong: "96 sts", right: "98 sts")
  tab.press("escape")
  expect tab.count(css(".form-dialog")) == 1
}

test "a follow-up points to the correction that replaces it, and doesn't say to keep to anything" {
  tab = open_tab("/")
  withdraw(tab, 3)
  begin_correction(tab, "Gruting Yoke", wrong: "Cast on 62 sts.", right: "Cast on 66 sts.")
  tab.click("Gruting Yoke, XL")
  tab.type("It replaces", "No. 3, Sleeve cuff")
  tab.click("Save and trace")

  open_letter(tab, "Tomoko")
  expect tab.texts(css(".change")) == [
    "Ignore Cast on 64 sts. Replaced by No. 5",
    "It says Cast on 62 sts. It should say Cast on 66 sts.",
  ]
  tab.click("Copy")
  copied = tab.copied() else ""
  expect copied.contains("  Ignore: Cast on 64 sts.\n  Replaced by No. 5\n\nNo. 5: Gruting Yoke")
  expect not copied.contains("Keep to")

  open_letter(tab, "Callum")
  expect tab.texts(css(".entry h3")) == ["No. 2: Peerie star chart", "No. 5: Gruting Yoke"]
  expect not tab.has_text(css(".letter"), "No. 3")
}

test "a replacement's replacement is named in the follow-up to the first correction" {
  set_time_limit(2m)
  tab = open_tab("/")
  for (earlier, right) in [(3, "Cast on 66 sts."), (5, "Cast on 68 sts.")] {
    withdraw(tab, earlier)
    begin_correction(tab, "Gruting Yoke", wrong: "Cast on 62 sts.", right: right)
    tab.click("Gruting Yoke, XL")
    tab.type("It replaces", "No. {earlier}, Sleeve cuff")
    tab.click("Save and trace")
  }

  open_letter(tab, "Tomoko")
  expect tab.texts(css(".change")) == [
    "Ignore Cast on 64 sts. Replaced by No. 6",
    "It says Cast on 62 sts. It should say Cast on 68 sts.",
  ]
  tab.click("Copy")
  copied = tab.copied() else ""
  expect copied.contains("  Ignore: Cast on 64 sts.\n  Replaced by No. 6\n\nNo. 6: Gruting Yoke")
  expect not copied.contains("Keep to") and not copied.contains("No. 5")
}

test "a follow-up is unchanged for someone whose copy hasn't got the replacement's mistake" {
  tab = open_tab("/")
  begin_correction(tab, "Simmer Dim Hap")
  tab.type("It first appeared in", "Westside Collection, first printing")
  tab.type("It replaces", "No. 4, Border, pick-up round")
  tab.click("Save and trace")

  open_letter(tab, "Morag")
  expect tab.is_visible("Replaced by No. 5") and not tab.is_visible("Keep to")
  open_letter(tab, "Hazel")
  expect tab.texts(css(".change"))
    == ["Ignore Pick up 106 sts along each side. Keep to Pick up 108 sts along each side."]
  expect not tab.has_text(css(".letter"), "No. 5")
}

test "only that part's withdrawn corrections are offered, and the choice is kept" {
  tab = open_tab("/")
  choose_part(tab, "Simmer Dim Hap")
  tab.type("It replaces", "No. 4, Border, pick-up round")
  tab.type("The mistake is in", "Gruting Yoke")
  expect not tab.is_visible("It replaces")
  tab.type("The mistake is in", "Simmer Dim Hap")
  expect tab.value("It replaces") == ""

  tab.type("It replaces", "No. 4, Border, pick-up round")
  type_wording(tab, "108", "114")
  for step in ["Save and trace", "Edit", "Save and trace"] { tab.click(step) }
  expect tab.texts(css(".replaces")) == ["Replaces No. 4"]
}
