// Changes a buyer's name or address.
import email { Email }
import router
import ../rules/book { refuse_if_changed }
import ../rules/sales
import ../state
import ./form_dialog { FormDialog }

pub view BuyerForm(email: Email, initial_name: Str, on.close) {
  var opened_name: Text? = initial_name
  var name: Text = initial_name
  var address = "{email}"

  fn save() {
    (new_name, new_email) = sales.read_person(@name, @address)
    (was, now, opened) = (copy email, "{new_email}", copy @opened_name)
    state.change("Changed {new_name}'s details.", book => {
      refuse_if_changed(opened, book.buyers.get(was)?.name)
      sales.change_details(edit book, was, new_name, new_email)
    })

    router.replace("#buyers/{now}")
  }

  <FormDialog title="Edit buyer" accept="Save buyer" save={() => save()} on.close={on.close()}>
    <label>"Name" <input autofocus value={edit @name}/></label>
    <label>
      "Email"
      <input inputmode="email" autocomplete="off" value={edit @address}/>
    </label>
    if Email.read(@address.trim()) is some(typed)
        and typed != email
        and state.book.buyers.get(typed) is some(other) {
      <p class="alert warning">
        "That's {other.name}'s address. Saving joins the two into one buyer."
      </p>
    } else {
      <p class="muted">
        "If someone is in the book under two addresses, give one entry the other's address to join them."
      </p>
    }
  </FormDialog>
}
