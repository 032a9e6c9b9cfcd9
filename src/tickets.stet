// Ticket numbers. Each has one spelling, so that nobody can claim a ticket again by retyping it.

pub type Ticket = Text
  where 4 <= it.size <= 20 and it.bytes.all(byte => byte is 'A'..='Z' | '0'..='9')

// Returns none if what was typed isn't a ticket number.
pub fn parse(typed: Str) -> Ticket? { Ticket.of(normalize(typed)) }

pub fn normalize(typed: Str) -> Text {
  typed.trim().upper_ascii().replace(" ", "").replace("-", "").replace("/", "")
}

expect parse(each("KR204817", "kr-204817", " Kr 204/817\n")) == "KR204817"

// The last two have letters that only look like K.
expect parse(each("", "---- ", "KR1", "KR.204817", "К204817", "Ｋ204817")) is none
