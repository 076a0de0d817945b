import test_tabs { css, open_tab, role, wait }

with test_tabs

test "the list counts each correction's faulty editions, and the buyers still to tell" {
  tab = open_tab("/#corrections")
  expect tab.texts(css(".correction .eyebrow")) == [
    "No. 4 · All sizes",
    "No. 3 · Size XL",
    "No. 2 · All sizes",
    "No. 1 · Sizes Adult and Large",
  ]
  expect tab.texts(css(".correction .badge")) == [
    "Withdrawn", "2 buyers to tell",
    "1 faulty edition", "1 buyer to tell",
    "5 faulty editions", "5 buyers to tell",
    "3 faulty editions", "2 buyers to tell",
  ]
}

test "a shared chart is traced into the other pattern and the collection" {
  tab = open_tab("/#corrections")
  tab.click("Peerie star chart: Row 7, stitch 4")
  expect tab.texts(css(".scope")) == ["All sizes. The chart is in Voe Kep and Gruting Yoke."]
  expect tab.texts(css(".node .names")) == [
    "Voe Kep first edition",
    "Voe-Mütze German edition",
    "Gruting Yoke first edition",
    "Westside Collection first printing",
    "Westside Collection reprint",
    "Voe Kep second edition",
    "Voe-lue Norwegian edition",
  ]
  expect tab.texts(css(".node .verdict")) == [
    "Faulty It began here", "Faulty Inherited", "Faulty Inherited", "Faulty Inherited",
    "Faulty Inherited", "Fixed Checked", "To check",
  ]
  expect tab.texts(css(".node .counts"))[..2] == ["3 buyers · 4 on the shelf", "2 buyers"]
  expect (tab.count(css(".yarn.faulty")), tab.count(css(".yarn.fixed"))) == (5, 1)

  // Each thread runs from the middle of a source's right side to the middle of its copy's left.
  tab.resize(1400, 1200)
  (cards, threads) = (tab.bounding_boxes(css(".node")), tab.bounding_boxes(css(".yarn .ply")))
  for index, (source, copied) in [(0, 1), (0, 2), (0, 3), (3, 4), (0, 5), (5, 6)] {
    (from, to, thread) = (cards[source], cards[copied], threads[index])
    gaps = [
      thread.x - (from.x + from.width),
      thread.y - (from.y + from.height / 2.0),
      thread.x + thread.width - to.x,
      thread.y + thread.height - (to.y + to.height / 2.0),
    ]
    expect gaps.all(gap => gap.abs() < 4.0)
  }
}

test "the holders are listed once each, with their faulty copies" {
  tab = open_tab("/#corrections/1")
  expect tab.texts(css(".holders tbody tr")) == [
    "Annika Vogel Voe Kep, first edition; Voe-Mütze, German edition Not yet",
    "Jonas Brandt Voe-Mütze, German edition By notice, Feb 11, 2025",
    "Morag Tulloch Voe Kep, first edition; Westside Collection, first printing Not yet",
    "Priya Nair Voe Kep, first edition By notice, Feb 11, 2025",
  ]
}

test "checking a translation brings its buyer in, and Undo takes that back" {
  tab = open_tab("/#corrections/2")
  expect not tab.is_visible("Solveig Haugen")
  tab.click("It has the mistake")
  expect tab.is_visible("Solveig Haugen") and not tab.is_visible(css(".question"))

  tab.click("Undo")
  expect tab.is_visible("Undone: Marked Voe-lue, Norwegian edition as having the mistake.")
  expect not tab.is_visible("Solveig Haugen") and tab.is_disabled("Undo")
  tab.click("Redo")
  tab.reload()
  expect tab.is_visible("Solveig Haugen")
}

test "fixing the original's reprint doesn't fix its translation" {
  tab = open_tab("/#corrections/2")
  tab.click("Options for Voe Kep, second edition")
  tab.click("Go by what it was copied from")
  expect tab.texts(css(".node .verdict"))[5..] == ["Faulty Inherited", "Faulty Inherited"]

  tab.click("Options for Voe Kep, second edition")
  tab.click("It's right as published")
  expect tab.texts(css(".node .verdict"))[5..] == ["Fixed Checked", "To check"]
  tab.click("It's right")
  expect tab.texts(css(".node .verdict"))[5..] == ["Fixed Checked", "Fixed Checked"]
}

test "a corrected edition is fixed, and every copy that's already out stays faulty" {
  tab = open_tab("/#corrections/1")
  holders = tab.texts(css(".holders tbody tr"))
  tab.click("Options for Voe Kep, first edition")
  tab.click("Add a corrected edition of it")
  expect tab.is_checked("No. 1 is right") and not tab.is_checked("No. 2 is right")
  tab.type("Which edition", "revised")
  tab.click("Save edition")
  expect tab.texts(css(".node.fixed .names")).last() == "Voe Kep revised"
  expect tab.texts(css(".node.faulty h3")) == ["Voe Kep", "Voe-Mütze", "Westside Collection"]
  expect tab.texts(css(".holders tbody tr")) == holders
}

test "the keyboard can show the whole name of each edition in the tree, which its card may cut off" {
  tab = open_tab("/#corrections/3")
  tab.focus("Withdraw")
  for name in [
    "Gruting Yoke, first edition",
    "Westside Collection, first printing",
    "Westside Collection, reprint",
  ] {
    tab.press("tab")
    wait(1s)
    expect tab.is_focused("Options for {name}")
    expect tab.texts(role(:tooltip)) == [name]
  }
}
