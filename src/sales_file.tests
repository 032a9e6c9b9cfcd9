import ../share/rail_time { date }
import ../share/service { Service }
import ../share/timetable { Schedule, Timetable, night_train, stops_of }

pub const header = "ticket,train,day,to,fare,name"

pub const sample_rows: List<Text> = [
  "KR1001,N2,2027-02-27,Voi,700,Amina Zawadi Hassan",
  `kr-1002,n2,2027-02-27,nairobi,1500,"MWANGI, BARAKA"`,
  "KR1003,N2,2027-02-27,Nairobi,1500,Chebet Koech",
  "KR1004,N2,2027-02-27,Voi,700,Daudi Were",
  "KR1005,N2,2027-02-26,Voi,700,Esther Njeri",
]

pub fn file_of(rows: [Text]) -> Text { "{header}\n{rows.join("\n")}\n" }

// One N2 ran until the end of 2026. The next loses Voi from 10 March.
fn sample_trains() -> List<Train> {
  former = Timetable {
    ..night_train(),
    first_day: date("2026-01-01"),
    last_day: date("2026-12-31"),
  }

  express = Schedule { ..night_train().schedule(), stops: stops_of([("Nairobi", "03:55")]) }
  [
    Train { id: "former", service: Service { initial: former } },
    Train {
      id: "night",
      service: Service { initial: night_train() }.retimed(date("2027-03-10"), express),
    },
  ]
}

// Each sale as a line of text, or else each line of the refusal after its first.
fn reading(bytes: [u8]) -> List<Text> {
  sales = read(bytes, sample_trains()) catch e { return e.message.lines()[1..].map(it => Text(it)) }
  sales.map((ticket, it) => {
    "{ticket} {it.stop.train_id} {it.stop.day} {it.stop.station} {it.fare} {it.name}"
  })
}

const sample_sales: List<Text> = [
  "KR1001 night 2027-02-27 Voi 700 Amina Zawadi Hassan",
  "KR1002 night 2027-02-27 Nairobi 1500 MWANGI, BARAKA",
  "KR1003 night 2027-02-27 Nairobi 1500 Chebet Koech",
  "KR1004 night 2027-02-27 Voi 700 Daudi Were",
  "KR1005 night 2027-02-26 Voi 700 Esther Njeri",
]

test "the sample is read however a spreadsheet starts the file and ends its lines" {
  (mark, ending, last) = (each("", "\u{feff}"), each("\n", "\r\n", "\r"), each(0..3))
  lines = ([Text(header)] + sample_rows).join(ending)
  expect reading("{mark}{lines}{ending.repeat(last)}") == sample_sales
}

test "columns come in any order and case, and other columns and empty rows are ignored" {
  file = """
    "Name",note, FARE ,to,day,train,note,Ticket,,
    Amina Hassan,"one, or two","1,500.00", voi ,2027-02-27,N2,,KR1001,,
    ,,,,,,,,,

    ,,700,Voi,2026-12-31,N2,,KR1002
    """
  expect reading(file)
    == ["KR1001 night 2027-02-27 Voi 1500 Amina Hassan", "KR1002 former 2026-12-31 Voi 700 "]
}

test "a file may have semicolons, or be in Excel's older encoding" {
  start = "ticket;train;day;to;fare;name\nKR1001;N2;2027-02-27;Voi;700;Ng"
  expect reading(concat([start, [0x92], "ang", [0x92], "a, Ren", [0xe9]]))
    == ["KR1001 night 2027-02-27 Voi 700 Ng’ang’a, René"]
}

test "a file needs a header that names each column once" {
  expect reading(each("", "\n,,\n")) == ["The file is empty."]
  expect reading(header).is_empty()
  expect reading("ticket,train,day,fare,fare,name")
    == [`Line 1: The header needs just one column each for "to", "fare".`]
  expect reading(sample_rows.join("\n"))[0].starts_with("Line 1: The header needs")
  expect reading("{header},\"note\n{sample_rows[1]}")
    == ["Line 1: It can't be read, since a quote isn't closed."]
}

test "a line above the header is read with the header's separator" {
  with_commas = file_of(sample_rows[..1])
  expect reading(";;;\n" + with_commas.replace(",", ";")) == sample_sales[..1]
  expect reading(";;;\n" + with_commas)[0].starts_with("Line 1: The header needs")
  expect reading(`"1";"2"` + "\n" + with_commas)
    == ["Line 1: It can't be read, since there's text after a cell's closing quote."]
}

test "a bad row is named, with why" {
  (row, why) = each(
    ("KR1,N2,2027-02-27,Voi,700,A", "A ticket number has 4 to 20 letters and digits."),
    ("kr 1001,N2,2027-02-27,Voi,700,A", "Ticket KR1001 is already on line 2."),
    ("KR2000,N2,27/02/2027,Voi,700,A", `"27/02/2027" isn't a day, written as 2027-02-27.`),
    ("KR2000,N2,2027-02-29,Voi,700,A", `"2027-02-29" isn't a day, written as 2027-02-27.`),
    ("KR2000,N4,2027-02-27,Voi,700,A", `No train "N4" runs on Sat 27 Feb 2027.`),
    ("KR2000,N2,2025-12-31,Voi,700,A", `No train "N2" runs on Wed 31 Dec 2025.`),
    ("KR2000,N2,2027-02-27,Mombasa,700,A", `N2 doesn't stop at "Mombasa" on Sat 27 Feb 2027.`),
    ("KR2000,N2,2027-03-10,Voi,700,A", `N2 doesn't stop at "Voi" on Wed 10 Mar 2027.`),
    ("KR2000,N2,2027-02-27,Voi,1,500,A", "It has 7 cells, and the header has 6."),
    ("KR2000,N2,2027-02-27,Voi,70", "It has 5 cells, and the header has 6."),
  )
  expect reading(file_of([sample_rows[0], row, sample_rows[2]])) == ["Line 3: {why}"]
}

expect [Text("1"), "100000", "100,000", "700.00"].map(it => fare_in(it) else 1)
  == [1, 100_000, 100_000, 700]

expect fare_in(each("", "0", "-700", "100001", "700.50", "1.000", "7,00", "1e3", "KSh 7")) is none

test "a broken quote costs only its own line, and a cell can't have a line break" {
  named = reading(file_of([
    "KR1001,N2,2027-02-27,Voi,0,\"Amina\nHassan\"",
    "KR1002,N2,2027-02-27,Voi,700,\"Baraka",
    "KR1003,N2,2027-02-27,Voi,700,Chebet",
    "KR1003,N2,2027-02-27,Voi,700,Amina",
  ]))
  expect named == [
    "Line 2: It can't be read, since a quote isn't closed.",
    "Line 3: It can't be read, since an unquoted cell contains a quote.",
    "Line 4: It can't be read, since a quote isn't closed.",
    "Line 6: Ticket KR1003 is already on line 5.",
  ]
}

fn many_rows(count: Int, fare: Int) -> Text {
  file_of(List.filled_by(count, i => "KR{10_000 + i},N2,2027-02-27,Voi,{fare},Amina Hassan"))
}

test "only the first 20 bad lines are named" {
  expect reading(many_rows(20, 0)).size == 20
  named = reading(many_rows(23, 0))
  expect named.size == 21 and named[19].starts_with("Line 21:") and named[20] == "And 3 more lines."
}

test "an unclosed quote is the only bad line, however long it is and however many follow it" {
  filler = each("x", ",").repeat(each(0, 20_000, 2_000_000))
  opened: Text = "KR1001,N2,2027-02-27,Voi,700,{each("\"{filler}", "{filler}\"")}"
  rows = List.filled_by(4_999, i => "KR{10_000 + i},N2,2027-02-27,Voi,700,{"x".repeat(300)}")
  expect reading(file_of([opened] + rows)).map(it => it.cut(':').0 == "Line 2") == [true]
}

test "a file has up to 5,000 sales" {
  expect reading(many_rows(5_000, 700)).size == 5_000
  expect reading(many_rows(each(5_001, 6_000), 700))
    == ["The file has more than 5,000 sales. Split it up."]
}

test "a damaged file is read or refused, and never panics" (at: u8, damage: List<u8>) {
  file = file_of(sample_rows)
  expect reading(concat([file.bytes[..at], damage, file.bytes[at..]])).size >= 1
}

type Spelling = plain | quoted | opened | closed | ditto
type Position = Int where 0 <= it <= 6

// A line of sales, with quotes in or around one of its cells. The last cell is an ignored note.
data Marked { at: Position, spelling: Spelling }

test "every line is a sale or is named as bad, whatever quotes the others have" (
  marks: List<Marked>,
) {
  (separator, ending) = (each(",", ";", "\t"), each("\n", "\r\n", "\r", "\r\r\n"))
  var lines: List<Text> = ["{header},note".replace(",", separator)]
  note = if separator == "," { "Seat 4; window" } else { "Seat 4, window" }
  var sales = List<Text>(), bad = List<Text>()
  for i, mark in marks[..min(marks.size, 20)] {
    var cells: List<Text> = ["KR{1_000 + i}", "N2", "2027-02-27", "Voi", "700", "Amina", note]
    cells[mark.at] = match mark.spelling {
      :plain => copy cells[mark.at]
      :quoted => "\"{cells[mark.at]}\""
      :opened => "\"{cells[mark.at]}"
      :closed => "{cells[mark.at]}\""
      :ditto => "\""
    }

    lines.push(cells.join(separator))
    sales.push("KR{1_000 + i} night 2027-02-27 Voi 700 Amina")
    if mark.spelling is not :plain | :quoted { bad.push("Line {i + 2}") }
  }

  found = reading(lines.join(ending)).map(it => Text(it.cut(':').0))
  expect found == if bad.is_empty() { sales } else { bad }
}
