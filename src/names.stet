// Whether a claimant's name is the one that a ticket was sold to.
import unicode

// They're part of a word, as in Ng'ang'a, and are typed in many ways or left out.
const apostrophes = "'’‘ʼ`´"

// The claimant's name has two or more different words, and the sale's has them all.
pub fn is_within(claimant: Str, sold_to: Str) -> Bool {
  (own, sold) = (words_of(claimant), words_of(sold_to))
  own.any(word => word != own[0]) and own.all(word => sold.has(word))
}

fn words_of(name: Str) -> List<Text> {
  joined = unicode
    .split_where(unicode.name_key(name), it => apostrophes.chars.any(mark => mark == it))
    .join("")
  unicode
    .split_where(joined, it => not unicode.is_word_char(it))
    .filter(word => not word.is_empty())
    .map(word => Text(word))
}

test "case, order, punctuation and the sale's other words don't count" {
  (claimant, sold_to) = each(
    ("Amina Hassan", "Amina Zawadi Hassan"),
    ("Baraka Mwangi", "MWANGI,BARAKA"),
    ("Hassan,  Amina.", "Mrs. Amina\u{a0}Hassan"),
    ("Peter Ng'ang'a", "NG’ANG’A PETER"),
    ("Peter Nganga", "Peter Ng'ang'a"),
    ("Mary Jane Otieno", "Mary-Jane Otieno"),
    ("Ngũgĩ Thiong'o", "NGU\u{303}GI\u{303} WA THIONGO"),
  )
  expect is_within(claimant, sold_to)
}

test "one word isn't enough however it's written, and nor is a part of a word" {
  (claimant, sold_to) = each(
    ("Baraka", "Baraka"),
    ("Baraka baraka", "Baraka Mwangi"),
    ("Baraka -", "Mwangi, Baraka"),
    ("Ng'ang'a", "Peter Ng'ang'a"),
    ("- .", "- ."),
    ("Amina Hassan", ""),
    ("Amin Hassan", "Amina Hassan"),
    ("Amina Zawadi Hassan", "Amina Hassan"),
  )
  expect not is_within(claimant, sold_to)
}
