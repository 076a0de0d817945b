// One buyer: what they own, and what they've been told.
import email { Email }
import icons { Icon }
import locale
import widgets/dialog
import ../forms/buyer_form { BuyerForm }
import ../forms/sale_form { SaleForm }
import ../rules/buyer { Buyer, News, Purchase }
import ../rules/describe
import ../rules/notices
import ../rules/sales
import ../rules/slips
import ../state

pub view BuyerPage(email: Email, buyer: Buyer) {
  var is_selling = false
  var is_editing = false
  live address = "{email}"
  live owed = notices.owed(state.book, buyer)

  <header>
    <hgroup>
      <p class="eyebrow"><a href="#buyers">"Buyers"</a></p>
      <h1>{buyer.name}</h1>
      <p>{@address}</p>
    </hgroup>
    <div class="row">
      <button on.click={@is_selling = true}><Icon name={icons.plus}/>"Record a sale"</button>
      <button on.click={@is_editing = true}><Icon name={icons.pencil}/>"Edit"</button>
      <button class="ghost" on.click={remove(email, buyer.name, @owed)}>
        <Icon name={icons.trash}/>"Remove"
      </button>
    </div>
  </header>
  if not @owed.is_empty() {
    <p class="alert warning owed">
      <span>
        "Still to be told: {describe.news(@owed)}. "
        <a href="#notices/{@address}">"Open the notice"</a>
      </span>
    </p>
  }
  <div class="columns">
    <section>
      <h2>"Bought"</h2>
      if buyer.purchases.is_empty() { <p class="muted">"Nothing."</p> }
      <ul class="list purchases" tabindex="-1">
        // Every key changes when a sale goes, so a double click can't strike out the next one too.
        for index, bought in buyer.purchases key "{index} of {buyer.purchases.size}" {
          <PurchaseRow email={email} bought={bought}/>
        }
      </ul>
    </section>
    <History buyer={buyer}/>
  </div>
  <FormerAddresses email={email}/>
  if @is_selling {
    <SaleForm initial_name={buyer.name} initial_address={@address} on.close={@is_selling = false}/>
  }
  if @is_editing {
    <BuyerForm email={email} initial_name={buyer.name} on.close={@is_editing = false}/>
  }
}

view PurchaseRow(email: Email, bought: Purchase) {
  name = state.catalog.edition(bought.edition).name()
  mistakes = slips.slip_for(state.book, bought.edition).size

  <li>
    <div>{name}<small>"{bought.format.label}, {locale.date(bought.date)}"</small></div>
    if mistakes > 0 {
      <span class="badge danger">{mistakes.with_noun("mistake", "mistakes")}</span>
    }
    <button
      class="ghost icon small"
      aria-label="Strike out {name}"
      data-tip="Strike out this sale"
      on.click={strike_out(email, bought)}
    >
      <Icon name={icons.x}/>
    </button>
  </li>
}

view History(buyer: Buyer) {
  live tellings = buyer.tellings()

  <section>
    <h2>"Told"</h2>
    if @tellings.is_empty() { <p class="muted">"Nothing yet."</p> }
    <ul class="list history">
      for news, telling in @tellings if news is not :replacement(_) key "{news}" {
        <li>
          <div>
            <a href="#corrections/{Int(news.subject())}">{describe.news([news])}</a>
            " {describe.heading(state.catalog, state.book.corrections[news.subject()])}"
            <small>"By {telling.channel.name}, {locale.date(telling.date)}"</small>
          </div>
        </li>
      }
    </ul>
  </section>
}

view FormerAddresses(email: Email) {
  live addresses = state.book.former_addresses_of(email)

  if not @addresses.is_empty() {
    <section>
      <h2>"Former addresses"</h2>
      <p class="muted">
        "A sale under one of these is theirs. Forget one if it may be someone else's."
      </p>
      <ul class="list former" tabindex="-1">
        for former in @addresses key "{former}" {
          <li>
            <div>"{former}"</div>
            <button class="small" aria-label="Forget {former}" on.click={forget(email, former)}>
              "Forget"
            </button>
          </li>
        }
      </ul>
    </section>
  }
}

fn forget(email: Email, former: Email) {
  state.attempt("Forgot {former}.", book => sales.forget_address(edit book, email, former))
}

fn strike_out(email: Email, bought: Purchase) {
  done = "Struck out a sale of {state.catalog.edition(bought.edition).name()}."
  state.attempt(done, book => sales.strike_out(edit book, email, bought))
}

action remove(email: Email, name: Text, owed: List<News>) {
  skip if running

  var warnings = List<Text>()
  if not owed.is_empty() {
    warnings.push("{name} is still owed {describe.news_in_words(owed)}.")
  }

  if state.book.outbox.letters.has(email) {
    warnings.push(
      "A letter to them has left the page and isn't marked, so it may need a follow-up."
    )
  }

  warnings.push(
    "Their purchases and any former addresses go too, and so does the record of what they've been told."
  )
  warnings.push("Importing a file with their sales will bring them back.")
  detail = warnings.join(" ")
  if await dialog.confirm("Remove {name}?", detail, accept: "Remove buyer", is_destructive: true) {
    state.attempt("Removed {name}.", book => sales.remove_buyer(edit book, email, owed))
  }
}
