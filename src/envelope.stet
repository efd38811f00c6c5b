// People and addresses, as they're written on an envelope, and when two spellings are the same.
//
// Matching is cautious. A spelling that isn't recognized leaves a letter where it was addressed,
// but a wrong match hands it to someone else. So an initial or an abbreviation is never guessed at.
import json { Json }
import unicode

pub type Name = Text
  where is_line(it, 200), "must be a line of up to 200 characters, with a letter or digit"

pub type Street = Text
  where is_line(it, 200), "must be a line of up to 200 characters, with a letter or digit"

pub type Postcode = Text
  where is_line(it, 20), "must be a line of up to 20 characters, with a letter or digit"

// Marks that reorder text are refused, so that a clerk reads what will be matched.
fn is_line(text: Str, max_chars: Int) -> Bool {
  text.char_count() <= max_chars
    and text.chars.any(c => is_legible(c))
    and not text.chars.any(c => c.is_unsafe_to_print())
}

// A few letters, such as the Hangul filler, are invisible.
fn is_legible(c: Char) -> Bool {
  (unicode.is_letter(c) or unicode.is_digit(c)) and not unicode.is_default_ignorable(c)
}

// `street` is all that tells a letterbox from the others in its postcode, including a flat's
// number.
pub data Address is Json { street: Street, postcode: Postcode }

// Keys are saved with each order, so add 1 to this whenever the key of any name or address changes.
// The next start then makes the saved ones again.
pub const key_version = 5

// A name or an address as it was written, with a key that all of its spellings share.
pub data Person { name: Name, key: Text }
pub data Place { address: Address, key: Text }

// Words stay apart in a name, since "A.L. Lee" may be a relative of "Al Lee".
pub fn Person.new(name: Name) -> Person {
  Person { name, key: join_words(plain_words(name), are_both_in_words) }
}

pub fn Place.new(address: Address) -> Place {
  // "P.O. Box" is "PO Box", but "1.2 Elm Road" isn't "12 Elm Road".
  street = join_words(plain_words(address.street), (left, right) => {
    are_both_in_words(left, right) and (is_numeral(left) or is_numeral(right))
  })

  // Spaces don't count in a postcode, even between a digit and its hyphen.
  postcode = with_hyphens_after_digits(plain_words(address.postcode).join(""))

  // Neither part can contain a comma, so different pairs have different keys.
  Place { address, key: "{street},{postcode}" }
}

// Puts a space between two words only if `needs_space` says so, of the characters that would meet.
fn join_words(words: [Text], needs_space: fn(Char, Char) -> Bool) -> Text {
  var joined = "", last: Char? = none
  for word in words {
    chars = word.char_list()
    if last is some(left) and chars.first() is some(right) and needs_space(left, right) {
      joined.push(' ')
    }

    joined.add(word)
    last = chars.last()
  }

  joined
}

fn are_both_in_words(left: Char, right: Char) -> Bool {
  not unicode.is_punctuation_or_symbol(left) and not unicode.is_punctuation_or_symbol(right)
}

fn is_numeral(c: Char) -> Bool {
  unicode.category(c) is :decimal_number | :letter_number | :other_number
}

// Drops what doesn't change the meaning: case, spacing, commas, full stops, invisible characters,
// and which of several look-alike quotation marks, hyphens or forms of an accent was typed.
fn plain_words(text: Str) -> List<Text> {
  var plain = ""
  for c in unicode.nfd(unicode.name_key(in_usual_widths(text))).chars {
    if plain_char(c) is some(kept) { plain.push_char(kept) }
  }

  // Turkish pairs ı with I and i with İ, and other languages pair i with I, so all four are one.
  key = unicode.nfc(plain.replace("\u{131}", "i").replace("i\u{307}", "i"))
  unicode.words(key).map(word => with_hyphens_after_digits(word))
}

// A Japanese keyboard's hyphen key gives U+30FC, which elsewhere is a letter that lengthens a
// vowel.
fn with_hyphens_after_digits(text: Str) -> Text {
  var plain = "", follows_digit = false
  for c in text.chars {
    plain.push_char(if follows_digit and c == '\u{30fc}' { '-' } else { c })
    follows_digit = unicode.is_digit(c)
  }

  plain
}

// NFKC is kept from the other characters, since it would make house 12² into house 122.
fn in_usual_widths(text: Str) -> Text {
  var usual = ""
  for c in text.chars {
    if c is '\u{ff01}'..='\u{ffef}' or unicode.category(c).label.starts_with("P") {
      usual.add(unicode.nfkc("{c}"))
    } else {
      usual.push_char(c)
    }
  }

  usual
}

// The character that stands for `c` and its look-alikes, or none if it's invisible.
fn plain_char(c: Char) -> Char? {
  match c {
    ',' | '.' | '\u{60c}' | '\u{6d4}' | '\u{3001}' | '\u{3002}' => ' '  // also Arabic and Chinese
    '\u{115f}' | '\u{1160}' | '\u{3164}' | '\u{2800}' => ' '  // blanks that take up room
    '`' | '\u{b4}' | '\u{5f3}' => '\''  // accents and the Hebrew geresh
    '\u{2b9}' | '\u{2bb}' | '\u{2bc}' | '\u{2bd}' | '\u{a78c}' => '\''  // letters
    '\u{2018}' | '\u{2019}' | '\u{201b}' | '\u{2032}' => '\''  // quotation marks and the prime
    '\u{201c}' | '\u{201d}' | '\u{5f4}' => '"'  // double ones and the Hebrew gershayim
    '\u{2212}' | '\u{207b}' | '\u{208b}' | '\u{2053}' => '-'  // minus signs and the swung dash
    '\u{326}' => '\u{327}'  // A comma under a letter is a cedilla.
    _ if unicode.category(c) is :dash_punctuation => '-'
    _ if unicode.is_default_ignorable(c) => none
    else => c
  }
}
