// The designer's name, and the book as a whole: backing it up, restoring it and starting again.
import icons { Icon }
import json
import router
import unicode
import uploads
import widgets/dialog
import widgets/toasts
import ../place
import ../rules/backup
import ../rules/book { Book, Outbox }
import ../rules/catalog { Catalog }
import ../rules/example
import ../state

pub view Settings() {
  <header>
    <hgroup>
      <h1>"Your book"</h1>
      <p>"It's kept in this browser, and nothing in it is sent anywhere."</p>
    </hgroup>
  </header>
  <div class="cards">
    <div class="card stack">
      <h2>"Signature"</h2>
      <p>"It ends each notice and slip."</p>
      <label>
        "Your name"
        <input value={state.book.designer} on.change={sign(unicode.trim(value))}/>
      </label>
    </div>
    <div class="card stack">
      <h2>"Backup"</h2>
      <p>"Clearing this browser's data erases the book, so keep a copy somewhere safe."</p>
      <div class="row">
        <button class="primary" on.click={download_backup()}>
          <Icon name={icons.download}/>"Download a backup"
        </button>
        <uploads.FileButton
          accept=".json"
          multiple={false}
          on.files={for file in value { restore(file) }}
        >
          "Restore a backup"
        </uploads.FileButton>
      </div>
    </div>
    <div class="card stack">
      <h2>"Start again"</h2>
      <p>"Either of these takes the place of the book that's here now."</p>
      <div class="row">
        <button on.click={await start_empty()}>"Start an empty book"</button>
        <button on.click={await replace_book(example.book(), "the example")}>
          "Load the example"
        </button>
      </div>
    </div>
  </div>
}

// Says so if what's showing isn't the designer's own book, safely saved.
pub view BookAlert() {
  if state.has_save_failed {
    <div class="alert danger banner" role="alert">
      <p>
        "This browser couldn't save your last change, so it will be gone when you close the page."
      </p>
      <button on.click={download_backup()}>"Download a backup now"</button>
    </div>
  } else if state.is_unreadable {
    <div class="alert danger banner" role="alert">
      <p>
        "The book that's saved in this browser can't be read, so this is the example. Download what's there before you change anything."
      </p>
      <button on.click={download(state.saved_text(), "unreadable-book")}>"Download it"</button>
    </div>
  } else if state.book.is_example and place.screen == :desk {
    <div class="alert banner">
      <p>"This is a made-up designer's book. Try anything you like in it."</p>
      <button class="small" on.click={await start_empty()}>"Start my own book"</button>
    </div>
  }
}

fn sign(name: Str) {
  if name != state.book.designer {
    state.attempt("Changed the signature.", book => book.designer = name)
  }
}

fn download_backup() { download(json.encode(state.book), "corrections-book") }

fn download(text: Str, name: Str) {
  Files.download(Files.from_bytes("{name}-{state.today()}.json", "application/json", text.bytes))
}

action restore(file: File) {
  skip if running

  if backup.read(await Files.read_text(file) else "") is some(restored) {
    await replace_book(restored, "the backup")
  } else {
    toasts.show("That file isn't a backup of a corrections book.", kind: :error, duration: 8s)
  }
}

fn start_empty() {
  await replace_book(Book { catalog: Catalog {} }, "an empty book")
}

// There's nothing to lose, and so nothing to ask, while the example is untouched.
fn replace_book(new_book: Book, name: Str) {
  question = "Replace this book with {name}?"
  detail = "Its patterns, buyers and corrections will go. Download a backup first if you want to keep them."
  is_untouched =
    Book { ..state.book, outbox: Outbox {} } == example.book() and not state.is_unreadable
  if is_untouched
      or await dialog.confirm(question, detail, accept: "Replace it", is_destructive: true) {
    state.start_over("Opened {name}.", new_book)
    router.push("#desk")
  }
}
