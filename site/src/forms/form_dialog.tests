import test_tabs { BrowserTab, css, open_tab }

with test_tabs

table Form   | screen: Str                      | button: Str           | field: Str {
  buyer      | "buyers/ruth.okafor@example.com" | "Edit"                | "Name"
  correction | "corrections"                    | "Record a correction" | "It says"
  edition    | "patterns"                       | "Add an edition"      | "Title"
  sales_list | "buyers"                         | "Import sales"        | "Its buyers, one to a row"
  pattern    | "patterns"                       | "Add a pattern"       | "Name"
  sale       | "buyers"                         | "Record a sale"       | "Email"
  withdrawal | "corrections/3"                  | "Withdraw"            | "Why, for the follow-up"
}

fn open_form(form: Form) -> BrowserTab {
  tab = open_tab("/#" + form.screen)
  tab.click(form.button)
  tab
}

test "every form asks before Escape or a reload takes what was typed" {
  set_time_limit(2m)
  form = each(Form.all)
  tab = open_form(form)
  tab.type(form.field, "Moorit")
  tab.press("escape")
  tab.click("Keep editing")
  expect tab.value(form.field) == "Moorit"
  tab.reload()
  expect tab.browser_messages() == ["Leave site?"]
}

test "Escape closes a form that's untouched, or whose typing is given up" {
  tab = open_form(:correction)
  if each(true, false) {
    tab.type("It says", "Moorit")
    tab.press("escape")
    tab.click("Discard it")
  } else {
    tab.press("escape")
  }

  expect tab.count(css("dialog")) == 0
  tab.reload()
  expect tab.browser_messages().is_empty()
}

test "a form that's refused stays open and says why, and has forgotten that when it's next opened" {
  set_time_limit(2m)
  (form, reason) = each(
    (Form.correction, "Choose what the mistake is in."),
    (Form.edition, "Give the title, which edition it is, and its language."),
    (Form.pattern, "Give the pattern a name."),
  )
  tab = open_form(form)
  tab.click(css("dialog footer .primary"))
  expect tab.texts(css("dialog footer .alert")) == [reason]
  tab.click("Cancel")
  tab.click(form.button)
  expect tab.count(css("dialog")) == 1 and tab.count(css("dialog footer .alert")) == 0
}

test "the import shows just its latest problem, whether a file's or a refusal, until its tab changes" {
  tab = open_form(:sales_list)
  tab.type("Edition", "Voe Kep, first edition")
  tab.add_file("sales.csv", "text/csv", [0xff, 0xfe, 0xff])
  tab.click("Record these sales")
  tab.type("Open a CSV file", "sales.csv")
  expect tab.texts(css("dialog footer .alert"))
    == ["That file isn't UTF-8 text. Save it as CSV UTF-8, or paste its rows."]
  tab.click("Record these sales")
  expect tab.texts(css("dialog footer .alert")) == ["There are no new sales in that list."]
  tab.click("A shop's whole export")
  expect tab.count(css("dialog footer .alert")) == 0
}
