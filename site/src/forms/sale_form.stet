// Records one sale.
import email { Email }
import text_search
import widgets/combobox
import ../rules/book { Refusal }
import ../rules/catalog { EditionId }
import ../rules/sales { Delivery, Sale }
import ../rules/slips
import ../state
import ./edition_select { EditionSelect }
import ./form_dialog { FormDialog }

const most_suggestions = 8

pub view SaleForm(initial_name: Str = "", initial_address: Str = "", on.close) {
  var name: Text = initial_name
  var address: Text = initial_address
  var edition: EditionId? = none
  var delivery = Delivery.download
  var date = state.today()
  live deliveries = sales.deliveries(state.book.shelf(@edition else EditionId(0)))

  task keep_delivery_possible {
    restart on @deliveries

    if not @deliveries.has(@delivery) { @delivery = :download }
  }

  fn save() {
    (buyer, email) = sales.read_person(@name, @address)
    sold = @edition else fail Refusal { reason: "Choose the edition." }
    sale = Sale { name: buyer, email, edition: sold, delivery: @delivery, date: @date }
    state.change("Recorded a sale to {buyer}.", book => sales.record(edit book, sale))
  }

  <FormDialog title="Record a sale" accept="Save sale" save={() => save()} on.close={on.close()}>
    <Person name={edit @name} address={edit @address}/>
    <div class="pair">
      <EditionSelect chosen={edit @edition} editions={state.catalog.editions.keys()}/>
      <label>"Date" <input type="date" required value={edit @date}/></label>
    </div>
    <label>
      "They got"
      <select value={edit @delivery}>
        for choice in @deliveries { <option value={choice.name}>{choice.label}</option> }
      </select>
    </label>
    if @delivery == :slipped_copy
        and @edition is some(sold)
        and state.book.shelf(sold).slip != slips.slip_for(state.book, sold) {
      <p class="alert warning old-slip">
        "The slip in these copies is out of date. Replace it first if you can."
      </p>
    }
  </FormDialog>
}

// Offers the buyers who are already in the book, so that nobody is entered twice.
view Person(edit name: Text, edit address: Text) {
  live matches = state.book.buyers
    .filter_map((email, buyer) => if text_search.contains(buyer.name, @name) {
      (buyer.name, "{email}")
    } else {
      none
    })
    .first_items(most_suggestions)
    .list()

  <div class="pair">
    <div class="field">
      <label for="buyer-name">"Name"</label>
      <combobox.Combobox
        id="buyer-name"
        autofocus
        text={@name}
        options={@matches}
        no_options=""
        on.input={@name = value}
        on.pick={(@name, @address) = value}
      >
        view row(known) { "{known.0} " <small class="muted">{known.1}</small> }
      </combobox.Combobox>
    </div>
    <label>"Email" <input inputmode="email" autocomplete="off" value={edit @address}/></label>
  </div>
  if Email.read(@address.trim()) is some(email)
      and state.book.buyers.get(state.book.current_address(email)) is some(buyer) {
    <p class="alert known">
      if state.book.former_addresses.get(email) is some(current) {
        "That was {buyer.name}'s address, so this joins their other purchases. Letters go to {current}."
      } else {
        "{buyer.name} is already in the book, so this joins their other purchases."
      }
    </p>
  }
}
