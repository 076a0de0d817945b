// What every form has in common.
import router
import widgets/dialog
import ../rules/book { Refusal }

// What a form's `save` fails with if it asks the designer something, and she'd rather keep editing.
pub data Declined {}

// It closes once `save` succeeds, and otherwise stays open and shows the refusal. A click outside
// doesn't close it, and Escape asks first, so a slip loses no typing.
pub view FormDialog(
  title: Str,
  accept: Str,
  save: later fn() fails Refusal | Declined,
  on.close,
  children: view(),
) {
  var problem: Text? = none

  <ReportingDialog
    title={title}
    accept={accept}
    save={save}
    problem={edit @problem}
    on.close={on.close()}
  >
    children()
  </ReportingDialog>
}

// The same, for a form that also shows or clears problems of its own. The summary stays in view
// with the buttons.
pub view ReportingDialog(
  title: Str,
  accept: Str,
  save: later fn() fails Refusal | Declined,
  edit problem: Text?,
  on.close,
  children: view(),
  summary: view() = view() {},
) {
  var has_typing = false

  action submit() {
    skip if running

    await save() catch failure {
      if failure is Refusal(refusal) { @problem = refusal.reason }
      return
    }

    await on.close()
  }

  task guard_typing {
    run while @has_typing

    await router.ask_before_leaving("Leave without saving?")
  }

  action dismiss() {
    skip if running

    if not @has_typing
        or await dialog.confirm(
          "Discard what you've typed?",
          accept: "Discard it",
          decline: "Keep editing",
          is_destructive: true,
        ) {
      await on.close()
    }
  }

  <dialog.AlertDialog class="form-dialog" role="dialog" aria-label={title} on.close={dismiss()}>
    <h2>{title}</h2>
    <form on.input={@has_typing = true} on.submit={submit()}>
      children()
      <footer>
        if @problem is some(reason) { <p class="alert danger" role="alert">{reason}</p> }
        summary()
        <button type="button" on.click={on.close()}>"Cancel"</button>
        <button class="primary">{accept}</button>
      </footer>
    </form>
  </dialog.AlertDialog>
}

pub view Tick(is_on: Bool, children: view(), on.toggle, ...input) {
  <label class="tick">
    <input type="checkbox" checked={is_on} on.change={on.toggle()} .../><span>children()</span>
  </label>
}

pub fn toggle<T: Equal + Copy + Owned>(edit items: List<T>, item: T) {
  if items.has(item) { items.retain(other => other != item) } else { items.push(item) }
}
