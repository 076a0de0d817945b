// A knitwear designer's book of corrections, which works out who needs to be told what.
import email { Email }
import icons { Icon }
import router
import site
import widgets/dialog
import widgets/shortcuts { Command }
import widgets/toasts
import widgets/tooltips
import ./forms/pattern_form
import ./parts/knitting { Band }
import ./place { Screen }
import ./rules/correction { CorrectionId }
import ./rules/notices
import ./rules/outbox
import ./rules/publishing
import ./rules/slips
import ./rules/tally
import ./screens/buyer_page { BuyerPage }
import ./screens/buyers { Buyers }
import ./screens/correction_page { CorrectionPage }
import ./screens/corrections { Corrections }
import ./screens/desk { Desk }
import ./screens/notices as notices_screen { Notices }
import ./screens/patterns { Patterns }
import ./screens/settings { BookAlert, Settings }
import ./screens/shelf { ShelfScreen }
import ./state

// Nothing else may swap the book for another, which would go around what's settled.
claim never uses state.start_over except [settings.replace_book]

// Nothing may record a letter or a slip without looking at what left the page.
claim never uses notices.mark_sent except [outbox.mark_letters]
claim never uses slips.mark_slipped except [outbox.mark_slips]

// No edition counts as agreed to be spared unless the designer has said yes.
claim before pattern_form.save(_, _, _, agreed) {
  agreed.is_empty() or dialog.confirm returned true
}

claim never uses publishing.save_pattern except [pattern_form.save]

const config = site.Config { base: "./" }

task start_each_screen_at_its_top {
  restart on router.fragment()

  Window.scroll("html", 0, 0)
}

type Shortcut = undo | redo

const commands = [
  Command { id: Shortcut.undo, label: "Undo", keys: "mod+z" },
  Command { id: Shortcut.redo, label: "Redo", keys: "mod+shift+z" },
]

view Page() {
  var listener = shortcuts.Listener()

  fn press(key: KeyEvent) {
    shortcut = @listener.press(key, commands) else return
    match shortcut {
      :undo => state.undo_change()
      :redo => state.redo_change()
    }
  }

  <div class="shell side" on.keydown={press(event)}>
    <header>
      <a class="brand" href="#desk"><Icon name={icons.volleyball}/>"Corrections Book"</a>
      <Nav/>
      <Tools/>
    </header>
    <main class="flow">
      <Band/>
      <BookAlert/>
      <CurrentScreen/>
    </main>
    <dialog.ConfirmDialog/>
    <toasts.ToastList/>
    <tooltips.Tooltips/>
  </div>
}

view Nav() {
  <nav>
    <NavLink to={:desk}><Icon name={icons.lamp_desk}/>"Desk"</NavLink>
    <NavLink to={:corrections}><Icon name={icons.pencil_line}/>"Corrections"</NavLink>
    <NavLink to={:notices}>
      <Icon name={icons.mail}/>"Notices"<Count of={state.drafts.size}/>
    </NavLink>
    <NavLink to={:shelf}>
      <Icon name={icons.library_big}/>"Shelf"<Count of={tally.copies_to_open(state.book)}/>
    </NavLink>
    <NavLink to={:patterns}><Icon name={icons.book_open}/>"Patterns"</NavLink>
    <NavLink to={:buyers}><Icon name={icons.users}/>"Buyers"</NavLink>
  </nav>
}

view NavLink(to: Screen, children: view()) {
  <a href="#{to.name}" aria-current={if place.screen == to { "page" }}>
    children()
  </a>
}

view Count(of: Int) {
  if of > 0 { <span class="count">"{of}"</span> }
}

view Tools() {
  <div class="row">
    <button
      class="ghost icon"
      aria-label="Undo"
      data-tip="Undo"
      disabled={not state.can_undo}
      on.click={state.undo_change()}
    >
      <Icon name={icons.undo_2}/>
    </button>
    <button
      class="ghost icon"
      aria-label="Redo"
      data-tip="Redo"
      disabled={not state.can_redo}
      on.click={state.redo_change()}
    >
      <Icon name={icons.redo_2}/>
    </button>
    <a
      class="button ghost icon end"
      href="#settings"
      aria-label="Signature and backup"
      data-tip="Signature and backup"
    >
      <Icon name={icons.settings}/>
    </a>
  </div>
}

view CurrentScreen() {
  match place.screen {
    :corrections => {
      id = CorrectionId(place.item?.to_int() else 0)
      if state.book.corrections.get(id) is some(correction) {
        <CorrectionPage key={id} id={id} correction={correction}/>
      } else {
        <Corrections/>
      }
    }
    :notices => <Notices/>
    :shelf => <ShelfScreen/>
    :patterns => <Patterns/>
    :buyers => {
      if Email.read(place.item else "") is some(email)
          and state.book.buyers.get(email) is some(buyer) {
        <BuyerPage key="{email}" email={email} buyer={buyer}/>
      } else {
        <Buyers/>
      }
    }
    :settings => <Settings/>
    :desk => <Desk/>
  }
}
