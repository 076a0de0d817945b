// A knitwear designer's book of corrections, which works out who needs to be told what.
import email { Email }
import icons { Icon }
import router
import site
import widgets/dialog
import widgets/toasts
import ./parts/knitting { Band }
import ./place { Screen }
import ./rules/correction { CorrectionId }
import ./rules/tally
import ./screens/buyer_page { BuyerPage }
import ./screens/buyers { Buyers }
import ./screens/correction_page { CorrectionPage }
import ./screens/corrections { Corrections }
import ./screens/desk { Desk }
import ./screens/notices { Notices }
import ./screens/patterns { Patterns }
import ./screens/settings { BookAlert, Settings }
import ./screens/shelf { ShelfScreen }
import ./state

const config = site.Config { base: "./" }

task start_each_screen_at_its_top {
  restart on router.fragment()

  Window.scroll("html", 0, 0)
}

view Page() {
  <div class="shell side">
    <header>
      <a class="brand" href="#desk"><Icon name={icons.volleyball}/>"Corrections Book"</a>
      <nav>
        <NavLink to={:desk}><Icon name={icons.lamp_desk}/>"Desk"</NavLink>
        <NavLink to={:corrections}><Icon name={icons.pencil_line}/>"Corrections"</NavLink>
        <NavLink to={:notices}>
          <Icon name={icons.mail}/>"Notices"<Count of={state.drafts.size}/>
        </NavLink>
        <NavLink to={:shelf}>
          <Icon name={icons.library_big}/>"Shelf"<Count of={tally.copies_to_open(state.book)}/>
        </NavLink>
        <NavLink to={:patterns}><Icon name={icons.book_open}/>"Patterns"</NavLink>
        <NavLink to={:buyers}><Icon name={icons.users}/>"Buyers"</NavLink>
      </nav>
      <div class="row tools">
        <button
          class="ghost icon"
          aria-label="Undo"
          title="Undo"
          disabled={not state.can_undo}
          on.click={state.undo_change()}
        >
          <Icon name={icons.undo_2}/>
        </button>
        <button
          class="ghost icon"
          aria-label="Redo"
          title="Redo"
          disabled={not state.can_redo}
          on.click={state.redo_change()}
        >
          <Icon name={icons.redo_2}/>
        </button>
        <a
          class="button ghost icon end"
          href="#settings"
          aria-label="Signature and backup"
          title="Signature and backup"
        >
          <Icon name={icons.settings}/>
        </a>
      </div>
    </header>
    <main class="flow">
      <Band/>
      <BookAlert/>
      <CurrentScreen/>
    </main>
    <dialog.ConfirmDialog/>
    <toasts.ToastList/>
  </div>
}

view NavLink(to: Screen, children: view()) {
  <a href="#{to.name}" aria-current={if place.screen == to { "page" }}>
    children()
  </a>
}

view Count(of: Int) {
  if of > 0 { <span class="count">"{of}"</span> }
}

view CurrentScreen() {
  match place.screen {
    :corrections => {
      id = CorrectionId(place.item?.to_int() else 0)
      if state.book.corrections.get(id) is some(correction) {
        <CorrectionPage key={id} id={id} correction={correction}/>
      } else {
        <Corrections/>
      }
    }
    :notices => <Notices/>
    :shelf => <ShelfScreen/>
    :patterns => <Patterns/>
    :buyers => {
      if Email.read(place.item else "") is some(email)
          and state.book.buyers.get(email) is some(buyer) {
        <BuyerPage key="{email}" email={email} buyer={buyer}/>
      } else {
        <Buyers/>
      }
    }
    :settings => <Settings/>
    :desk => <Desk/>
  }
}
