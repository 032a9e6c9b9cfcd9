// Ticket numbers. Each has one spelling, so that nobody can claim a ticket again by retyping it.
part proofs/tickets

pub type Ticket = Text
  where 4 <= it.size <= 20 and it.bytes.all(byte => byte is 'A'..='Z' | '0'..='9')

// What to tell someone whose number `parse` refuses.
pub const format_hint = "A ticket number has 4 to 20 letters and digits."

spec fn counts(byte: u8) -> Bool { byte is 'A'..='Z' | 'a'..='z' | '0'..='9' }

// What tells one ticket from another: its letters, as capitals, and its digits, in order.
spec fn letters_and_digits(typed: [u8]) -> [u8] { typed.filter(counts).map(it => it.upper_ascii()) }

spec fn is_well_typed(typed: [u8]) -> Bool {
  every byte in typed { counts(byte) or byte is ' ' | '-' | '/' }
}

// Returns none if what was typed isn't a ticket number.
pub fn parse(typed: Str) -> Ticket? {
  spec number = letters_and_digits(typed)
  claim if result is some(ticket) { ticket.bytes == number }
  claim if is_well_typed(typed) { (result is not none) == (4 <= number.size <= 20) }

  Ticket.of(normalize(typed))
}

// Retyping a number never makes a second ticket, and two numbers are never taken for one.
pub proof fn one_number_is_one_ticket(first: Str, second: Str) {
  claim if parse(first) is some(ticket) and parse(second) is some(other) {
    (ticket == other) == (letters_and_digits(first) == letters_and_digits(second))
  }
}

// Whether a word that someone searches for spells a part of this ticket.
pub fn is_found_by(ticket: Str, word: Str) -> Bool { ticket.contains(normalize(word)) }

fn normalize(typed: Str) -> Text {
  claim letters_and_digits(result) == letters_and_digits(typed)
  claim if is_well_typed(typed) { is_capitals_and_digits(result) }

  capitals = typed.trim().upper_ascii()
  proof trimming_keeps_the_number(typed)
  proof capitals_keep_the_number(typed.trim(), capitals)
  proof removing_keeps_the_number(capitals, ' ')
  proof removing_keeps_the_number(capitals.bytes.replace(" ", ""), '-')
  proof removing_keeps_the_number(capitals.bytes.replace(" ", "").replace("-", ""), '/')
  capitals.replace(" ", "").replace("-", "").replace("/", "")
}

expect parse(each("KR204817", "kr-204817", " Kr 204/817\n")) == "KR204817"

// The last two have letters that only look like K.
expect parse(each("", "---- ", "KR1", "KR.204817", "К204817", "Ｋ204817")) is none
