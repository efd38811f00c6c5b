// People and addresses, as they're written on an envelope, and when two spellings are the same.
//
// Matching is cautious. A spelling that isn't recognized leaves a letter where it was addressed,
// but a wrong match hands it to someone else. So an initial or an abbreviation is never guessed at.
import json { Json }
import unicode

pub type Name = Text
  where is_line(it, 200), "must be a line of up to 200 characters, with a letter or digit"

pub type Street = Text
  where is_line(it, 200), "must be a line of up to 200 characters, with a letter or digit"

pub type Postcode = Text
  where is_line(it, 20), "must be a line of up to 20 characters, with a letter or digit"

// Marks that reorder text are refused, so that a clerk reads what will be matched.
fn is_line(text: Str, max_chars: Int) -> Bool {
  text.char_count() <= max_chars
    and text.chars.any(c => is_legible(c))
    and not text.chars.any(c => c.is_unsafe_to_print())
}

// A few letters, such as the Hangul filler, are invisible.
fn is_legible(c: Char) -> Bool {
  (unicode.is_letter(c) or unicode.is_digit(c)) and not unicode.is_default_ignorable(c)
}

// `street` is all that tells a letterbox from the others in its postcode, including a flat's
// number.
pub data Address is Json { street: Street, postcode: Postcode }

// Keys are saved with each order, so add 1 to this whenever the key of any name or address changes.
// The next start then makes the saved ones again.
pub const key_version = 1

// A name or an address as it was written, with a key that all of its spellings share.
pub data Person { name: Name, key: Text }
pub data Place { address: Address, key: Text }

pub fn Person.new(name: Name) -> Person { Person { name, key: plain_words(name).join(" ") } }

pub fn Place.new(address: Address) -> Place {
  // Neither part can contain a comma, so different pairs have different keys.
  key = "{plain_words(address.street).join(" ")},{plain_words(address.postcode).join("")}"
  Place { address, key }
}

// Drops what doesn't change the meaning: case, spacing, commas, full stops, invisible characters,
// and which of several look-alike apostrophes, hyphens or forms of an accent was typed.
fn plain_words(text: Str) -> List<Text> {
  var plain = ""
  for c in text.chars {
    match c {
      ',' | '.' => plain.push(' ')
      '\u{2018}' | '\u{2019}' | '\u{2bc}' => plain.push('\'')
      '\u{2010}'..='\u{2014}' => plain.push('-')
      else => if not unicode.is_default_ignorable(c) { plain.push_char(c) }
    }
  }

  key = unicode.name_key(plain)
  unicode.words(key).map(word => copy word)
}
