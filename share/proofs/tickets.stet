// Each step of `normalize` leaves a number's letters and digits as they were.
part of tickets

spec fn is_capitals_and_digits(text: [u8]) -> Bool {
  every byte in text { byte is 'A'..='Z' | '0'..='9' }
}

proof fn trimming_keeps_the_number(text: [u8]) {
  claim text.trim().filter(counts) == text.filter(counts)
  claim if is_well_typed(text) { is_well_typed(text.trim()) }
}

proof fn capitals_keep_the_number(text: [u8], capitals: [u8]) {
  require capitals.size == text.size
  require every i in 0..text.size { capitals[i] == text[i].upper_ascii() }
  claim letters_and_digits(capitals) == letters_and_digits(text)

  if text.size > 0 {
    capitals_keep_the_number(text[..text.size - 1], capitals[..text.size - 1])
  }
}

proof fn removing_keeps_the_number(text: [u8], mark: u8) {
  require not counts(mark)
  claim text.replace([mark], "").filter(counts) == text.filter(counts)
  claim every byte in text.replace([mark], "") { byte != mark and text.has(byte) }

  if text.find_bytes([mark]) is some(at) { removing_keeps_the_number(text[at + 1..], mark) }
}
