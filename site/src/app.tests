import test_tabs { css, open_tab }

with test_tabs

test "the desk has the example's figures, and how each edition stands" {
  tab = open_tab("/")
  expect tab.texts(css(".stats dd")) == ["7 of 10", "6", "10", "1"]
  expect tab.texts(css(".standing-chart tbody tr")) == [
    "Voe Kep, first edition 3 Faulty Faulty Never had it",
    "Voe-Mütze, German edition 2 Faulty Faulty Never had it",
    "Gruting Yoke, first edition 2 Never had it Faulty Faulty",
    "Simmer Dim Hap, first edition 2 Never had it Never had it Never had it",
    "Westside Collection, first printing 1 Faulty Faulty Other sizes",
    "Voe Kep, second edition 1 Fixed Fixed Never had it",
    "Voe-lue, Norwegian edition 1 Fixed To check Never had it",
    "Westside Collection, reprint 1 Fixed Faulty Other sizes",
  ]
}
