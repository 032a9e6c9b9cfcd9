// Reads the sales in a CSV file, or says which of its lines are bad.
import calls
import time { Date }
import unicode
import ../share/arrival { TrainStop }
import ../share/refunds { Fare }
import ../share/tickets { Ticket }
import ../share/wording
import ./csv_rows { Row, Sheet }
import ./state { Sold }
import ./trains { Train }

const max_sales = 5_000
const max_lines_named = 20

type Column = ticket | train | day | to | fare | name

data BadRow { why: Text }

// Fails unless every row is good. The message then has a line for each of the first bad rows.
pub fn read(bytes: [u8], trains: [Train]) -> Map<Ticket, Sold> {
  claim if succeeds {
    every _, sold in result { trains.any(it => it.id == sold.stop.train_id) }
  }

  // One row more than a file may have is enough to refuse it.
  sheet = csv_rows.read(bytes, max_sales + 1) else fail refusal(["The file is empty."])
  Sheet { header, rows } = sheet
  positions = positions_in(header)
  if rows.size > max_sales {
    fail refusal(["The file has more than {max_sales.with_commas()} sales. Split it up."])
  }

  var sales = Map<Ticket, Sold>(), first_lines = Map<Ticket, Int>(), problems = List<Text>()
  for row in rows {
    invariant every _, sold in sales { trains.any(it => it.id == sold.stop.train_id) }

    _ = {
      cells = cells_in(row, positions, header.cells.size)
      ticket = tickets.parse(cells[Int(Column.ticket)])
        else fail BadRow { why: tickets.format_hint }
      if first_lines.get(ticket) is some(first) {
        fail BadRow { why: "Ticket {ticket} is already on line {first}." }
      }

      first_lines[ticket] = row.line
      sales[ticket] = sold_in(cells, trains)
    } catch BadRow(bad) {
      problems.push("Line {row.line}: {bad.why}")
    }
  }

  if not problems.is_empty() { fail refusal(problems) }
  sales
}

fn refusal(problems: [Text]) -> calls.CallError {
  named = problems[..min(problems.size, max_lines_named)]
  others = problems.size - named.size
  more = if others > 0 { "\nAnd {others.with_noun("more line", "more lines")}." } else { "" }
  calls.invalid("Nothing was loaded.\n{named.join("\n")}{more}")
}

// Where each Column is in a row.
fn positions_in(header: Row) -> List<Int> {
  if header.unreadable is some(why) { fail refusal(["Line {header.line}: {why}"]) }

  headings = header.cells.map(cell => unicode.name_key(cell))
  wrong = Column.all.filter(column => headings.count(it => it == column.name) != 1)
  if not wrong.is_empty() {
    missing = wrong.map(it => "\"{it.name}\"").join(", ")
    fail refusal(["Line {header.line}: The header needs just one column each for {missing}."])
  }

  Column.all.map(column => headings.find_where(it => it == column.name) else panic("it's there"))
}

// The row's cell for each Column. A spreadsheet may leave off a row's last cells if they're empty.
fn cells_in(row: Row, positions: [Int], width: Int) -> List<Text> {
  if row.unreadable is some(why) { fail BadRow { why } }
  if row.cells.size > width or positions.any(it => it >= row.cells.size) {
    fail BadRow {
      why: "It has {row.cells.size.with_noun("cell", "cells")}, and the header has {width}.",
    }
  }

  positions.map(it => Text(unicode.trim(row.cells[it])))
}

fn sold_in(cells: [Text], trains: [Train]) -> Sold {
  claim if succeeds { trains.any(it => it.id == result.stop.train_id) }

  [_, number, typed_day, to, typed_fare, name] = cells else panic("there's a cell for each Column")
  day = Date.parse(typed_day)
    else fail BadRow { why: "{quoted(typed_day)} isn't a day, written as 2027-02-27." }
  train = trains.first_where(it => {
    it.service.initial.runs_on(day)
      and unicode.name_key(it.service.initial.number) == unicode.name_key(number)
  }) else fail BadRow { why: "No train {quoted(number)} runs on {wording.full_day(day)}." }

  timetable = train.service.on(day)
  stop = timetable.stop_named(to) else fail BadRow {
    why: "{timetable.number} doesn't stop at {quoted(to)} on {wording.full_day(day)}.",
  }

  fare = fare_in(typed_fare) else fail BadRow {
    why: "{quoted(typed_fare)} isn't a fare from 1 to 100,000, in whole shillings.",
  }

  Sold { stop: TrainStop { train_id: train.id, day, station: stop.station }, fare, name }
}

// A spreadsheet saves a number as it's shown, which may be 1,500 or 1500.00.
fn fare_in(typed: Str) -> Fare? {
  whole = typed.strip_suffix(".00") else typed
  fare = try Fare.of(try whole.replace(",", "").to_int())
  if whole.has(',') and whole != fare.with_commas() { none } else { fare }
}

fn quoted(cell: Str) -> Text { "\"{unicode.words(cell).join(" ").first_bytes(60)}\"" }
