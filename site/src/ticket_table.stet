// A table of claims that's searched in the page, and finds a ticket however its number is spelled.
// Each row has its claim's `summary`, and a column's field begins with "row.".
import fields
import extra/data_table { Column, Query }
import ../../share/tickets

pub const ticket_field = "row.summary.ticket"
pub const journey_field = "row.summary.stop.day"

pub fn journey_column() -> Column {
  data_table.column(journey_field, "Journey", also_shows: [
    "row.summary.stop.station", "row.summary.train",
  ])
}

// A table only finds a word as it's written. So each row carries the searched words that spell a
// part of its ticket, in a field that the ticket's column `also_shows`.
pub data Findable<T> { row: T, spellings: Text }

pub Findable<T: fields.Fields> is fields.Fields

// The ticket's column comes first, and then `other_columns`.
pub helper of<T: fields.Fields + Owned + Copy>(
  rows: List<T>,
  id_of: fn(T) -> Text,
  ticket_of: fn(T) -> Text,
  other_columns: List<Column>,
) {
  var query = Query {}
  live words = @query.search_words()

  live findable = rows.map(row => Findable {
    row,
    spellings: @words.filter(word => tickets.is_found_by(ticket_of(row), word)).join(" "),
  })

  live columns = [
    data_table.column(ticket_field, "Ticket", also_shows: ["row.summary.passenger", "spellings"]),
  ] + other_columns

  pub live table =
    data_table.table(@findable, it => id_of(it.row), @columns, @query, on.query: @query = value)
}
