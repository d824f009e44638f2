// Saving the book to a file, and replacing it with another.
import browser
import icons { Icon }
import uploads
import widgets/dialog
import widgets/toasts
import ../rules/backup { read_backup, write_backup }
import ../rules/book { Book }
import ../rules/sample { sample_book }
import ../store

pub view Safekeeping() {
  <div class="card stack">
    <h2>"Your book"</h2>
    <p class="muted">"It's kept only in this browser, so download a copy now and then."</p>
    <div class="row">
      <button on.click={download()}><Icon name={icons.download}/>"Download"</button>
      <uploads.FileButton
        accept=".json,application/json"
        multiple={false}
        on.files={for file in value { restore(file) }}
      >
        <Icon name={icons.upload}/>"Open a copy"
      </uploads.FileButton>
      <button class="ghost" on.click={await replace_with(sample_book(), "the sample")}>
        "Load the sample"
      </button>
      <button class="ghost" on.click={await replace_with(Book(), "an empty book")}>
        "Start again"
      </button>
    </div>
    if store.has_earlier_unreadable_book and not store.is_unreadable {
      <div class="alert row">
        "An earlier book in this browser couldn't be read, and was set aside."
        <RescueButton/>
      </div>
    }
  </div>
}

fn download() {
  Files.download(File([write_backup(store.book)], "trial-book-{store.today()}.json"))
}

action restore(file: File) {
  queue if running

  if read_backup(await Files.read_text(file) else "") is some(book) {
    await replace_with(book, "the copy")
  } else {
    toasts.show("That file isn't a copy of a trial book.", kind: :error)
  }
}

// Undo doesn't outlast a reload, so a coach's own work isn't replaced without asking, even if it
// was done in the sample. Returns false if they say no.
pub fn replace_with(replacement: Book, description: Text) -> ignorable Bool {
  if store.book != sample_book() and store.book != Book() {
    paddlers = store.book.paddlers.size.with_noun("paddler", "paddlers")
    sessions = store.book.sessions.size.with_noun("session", "sessions")
    question = "Replace your book with {description}?"
    detail = "Yours has {paddlers} and {sessions}."
    if not await dialog.confirm(question, detail, accept: "Replace", is_destructive: true) {
      return false
    }
  }

  store.change_with_notice("Opened {description}.", book => book = replacement)
  true
}

// The sample is showing in place of the book, and the coach has to be told why.
pub view UnreadableNotice() {
  <div class="alert danger row" role="alert">
    "The book that's saved in this browser couldn't be read, so this is the sample."
    <RescueButton/>
  </div>
}

view RescueButton() {
  fn rescue() {
    Files.download(File([store.unreadable_text()], "unreadable-trial-book.json"))
  }

  <button class="small" on.click={rescue()}>"Download what was saved"</button>
}
