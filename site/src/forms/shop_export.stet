// A shop's export while it's being imported: the file, the designer's answers and their preview.
import ../rules/book { Refusal }
import ../rules/catalog { EditionId }
import ../rules/describe
import ../rules/product { Link }
import ../rules/refunds { Recorded }
import ../rules/shop_date { DateOrder }
import ../rules/shop_file { Columns, ShopFile }
import ../rules/shop_import { Preview }
import ../rules/shop_rows { Answers }
import ../state
import ./form_dialog { toggle }

pub helper shop_export(text: Str, on.answer) {
  var chosen_columns: Columns? = none
  pub var answers = Answers {}
  var ticked = List<Recorded>()

  // The preview follows the book, so this keeps it as it was when the designer last did something.
  var seen: Preview? = none

  live reading = read(text)
  pub live file = @reading.0
  pub live file_problem = @reading.1
  live header = @file.header
  pub live columns = @chosen_columns else shop_file.guess_columns(@header)
  live lines = @file.lines(@columns)
  pub live needs_date_order = shop_import.needs_date_order(@lines)
  pub live preview = shop_import.preview(state.book, @lines, @answers, @ticked)
  pub live counts = @preview.counts()
  pub live struck = @preview.struck().size

  pub live has_preview = not @file.rows.is_empty()
    and @columns.has_required()
    and (@answers.date_order is not none or not @needs_date_order)

  task forget_the_last_layout {
    restart on @header

    (@chosen_columns, @answers.date_order) = (none, none)
  }

  // A row's number may now be another row's.
  task forget_the_last_rows {
    restart on text

    (@answers.picks, @ticked) = (Map(), [])
  }

  task note_what_is_seen {
    restart on @lines, @answers, @ticked

    @seen = @preview
    on.answer()
  }

  pub fn choose_columns(chosen: Columns) { @chosen_columns = chosen }
  pub fn choose_date_order(order: DateOrder?) { @answers.date_order = order }
  pub fn link(id: Str, chosen: Link) { @answers.links[id] = chosen }
  pub fn tick_status(id: Str, is_ticked: Bool) { @answers.statuses[id] = is_ticked }
  pub fn toggle_strike(sale: Recorded) { toggle(edit @ticked, sale) }

  pub fn pick(row: Int, edition: EditionId?) {
    match edition {
      some(id) => @answers.picks[row] = id
      none => @answers.picks.swap_remove(row)
    }
  }

  pub fn save() {
    if @file_problem is some(reason) { fail Refusal { reason } }
    if @file.rows.is_empty() {
      fail Refusal { reason: "Open or paste a file with a header and some rows." }
    }

    if not @columns.has_required() {
      fail Refusal { reason: "Choose the columns for email, product and date." }
    }

    // If this is refused, she's told to look at the preview as it is now.
    shown = replace(edit @seen, @preview) else @preview
    (rows, said, ticks) = (copy @lines, copy @answers, copy @ticked)
    state.change(summary(shown), book => shop_import.record(edit book, rows, said, ticks, shown))
  }
}

fn read(text: Str) -> (ShopFile, Text?) {
  file = shop_file.read(text) catch refusal { return (ShopFile {}, refusal.reason) }
  (file, none)
}

fn summary(shown: Preview) -> Text {
  (counts, struck) = (shown.counts(), shown.struck().size)
  var done: List<Text> = ["Recorded {counts.new_sales.with_noun("sale", "sales")}"]
  if struck > 0 { done.push("struck out {struck.with_commas()}") }
  if counts.left_out > 0 {
    done.push("left out {counts.left_out.with_noun("row", "rows")}")
  }

  "{describe.listed(done)}."
}
