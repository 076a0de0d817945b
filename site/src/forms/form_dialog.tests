import test_tabs { BrowserTab, css, open_tab }

with test_tabs

table Form   | screen: Str                      | button: Str           | field: Str {
  buyer      | "buyers/ruth.okafor@example.com" | "Edit"                | "Name"
  correction | "corrections"                    | "Record a correction" | "It says"
  edition    | "patterns"                       | "Add an edition"      | "Title"
  sales_list | "buyers"                         | "Import sales"        | "Its buyers, one to a row"
  pattern    | "patterns"                       | "Add a pattern"       | "Name"
  sale       | "buyers"                         | "Record a sale"       | "Email"
  withdrawal | "corrections/3"                  | "Withdraw"            | "Why, for the follow-up"
}

fn open_form(form: Form) -> BrowserTab {
  tab = open_tab("/#" + form.screen)
  tab.click(form.button)
  tab
}

test "every form asks before Escape or a reload takes what was typed" {
  set_time_limit(2m)
  form = each(Form.all)
  tab = open_form(form)
  tab.type(form.field, "Moorit")
  tab.press("escape")
  tab.click("Keep editing")
  expect tab.value(form.field) == "Moorit"
  tab.reload()
  expect tab.browser_messages() == ["Leave site?"]
}

test "Escape closes a form that's untouched, or whose typing is given up" {
  tab = open_form(:correction)
  if each(true, false) {
    tab.type("It says", "Moorit")
    tab.press("escape")
    tab.click("Discard it")
  } else {
    tab.press("escape")
  }

  expect tab.count(css("dialog")) == 0
  tab.reload()
  expect tab.browser_messages().is_empty()
}
