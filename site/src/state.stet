// The book that's open, which is saved in the browser.
import storage
import ./rules/backup
import ./rules/example
import ./rules/notices

live store = storage.slot("corrections-book", example.book(), from_text: backup.read, area: :unsent)

pub live book = @store.value
pub live catalog = @book.catalog
pub live drafts = notices.drafts(@book)
