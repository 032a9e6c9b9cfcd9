// Lets a table that searches in the page find a ticket however its number is spelled.
import fields
import ../../share/tickets

// A table only finds a word as it's written. So each row carries the searched words that spell a
// part of its ticket, in a field that the ticket's column `also_shows`.
pub data Findable<T> { row: T, spellings: Text }

pub Findable<T: fields.Fields> is fields.Fields

pub fn findable<T: Copy>(rows: [T], words: [Text], ticket_of: fn(T) -> Text) -> List<Findable<T>> {
  rows.map(row => Findable {
    row,
    spellings: words.filter(word => tickets.is_found_by(ticket_of(row), word)).join(" "),
  })
}
