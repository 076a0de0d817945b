// What every form has in common.
import widgets/dialog

// A click outside doesn't close it, so a slip of the mouse loses no typing.
pub view FormDialog(title: Str, accept: Str, problem: Str?, on.submit, on.close, children: view()) {
  <dialog.AlertDialog class="form-dialog" role="dialog" aria-label={title} on.close={on.close()}>
    <h2>{title}</h2>
    <form on.submit={on.submit()}>
      children()
      <footer>
        if problem is some(reason) { <p class="alert danger" role="alert">{reason}</p> }
        <button type="button" on.click={on.close()}>"Cancel"</button>
        <button class="primary">{accept}</button>
      </footer>
    </form>
  </dialog.AlertDialog>
}

pub view Tick(is_on: Bool, children: view(), on.toggle, ...input) {
  <label class="tick">
    <input type="checkbox" checked={is_on} on.change={on.toggle()} .../><span>children()</span>
  </label>
}

pub fn toggle<T: Equal + Copy + Owned>(edit items: List<T>, item: T) {
  if items.has(item) { items.retain(other => other != item) } else { items.push(item) }
}
