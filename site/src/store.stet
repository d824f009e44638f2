// The book, which is saved in the browser, and what follows from it.
import storage
import ./rules/outlook { Outlook }
import ./rules/sample { sample_book }

live slot = storage.slot("book", sample_book(), area: :unsent)

pub live book = @slot.value
pub live outlook = Outlook(@book)
