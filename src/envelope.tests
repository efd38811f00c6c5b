fn is_same_person(a: Name, b: Name) -> Bool { Person(a).key == Person(b).key }

fn key_of(street: Street, postcode: Postcode) -> Text { Place(Address { street, postcode }).key }

test "a name is the same however it's typed" {
  expect is_same_person(
    "Ann Lee",
    each("ANN LEE", " ann \u{a0} lee ", "Ann Lee.", "An\u{200b}n Lee"),
  )
  expect is_same_person("Ren\u{e9}e O'Neil-Day", "RENE\u{301}E O\u{2019}NEIL\u{2013}DAY")
  expect is_same_person("Tom Lee, Jr.", "Tom Lee Jr")
}

test "a relative is a different person" {
  relative = each("Cy Lee", "Lee", "A. Lee", "Anna Lee", "Ann Lee Jr", "Ann B. Lee", "\u{c1}nn Lee")
  expect not is_same_person("Ann Lee", relative)
  expect not is_same_person("Al Lee", "A.L. Lee") and not is_same_person("Joann Lee", "Jo Ann Lee")
}

test "an address is the same however it's typed" {
  expect key_of("Flat 2, 1 Elm Rd.", "AB1 2CD") == key_of("flat 2  1 ELM RD", "ab12cd")
}

test "a neighbor's address is different" {
  street =
    each("1 2 Elm Road", "1-2 Elm Road", "1.2 Elm Road", "12a Elm Road", "Flat 1, 12 Elm Road")
  expect key_of("12 Elm Road", "AB1") != key_of(street, "AB1")
  expect key_of("12 Elm Road", "AB1") != key_of("12 Elm Road", "AB2")
  expect key_of("11/2 Elm Road", "AB1") != key_of(each("1 1/2 Elm Road", "1\u{bd} Elm Road"), "AB1")
  expect key_of("Elm Road 1", "23") != key_of("Elm Road 12", "3")
}

// Every text of up to two letters, digits, spaces and marks of punctuation.
fn short_texts() -> List<Text> {
  var texts: List<Text> = [""]
  for _ in 0..2 {
    texts = texts.flat_map(text => ["", "a", "1", "-", "'", "(", " "].map(c => text + c))
  }

  texts
}

fn is_digit_at(edge: Char?) -> Bool { edge is some(c) and c.is_digit() }

fn is_word_at(edge: Char?) -> Bool { edge is some(c) and (c.is_digit() or unicode.is_letter(c)) }

test "a space, a comma or a full stop matters only where it parts two words or numbers" {
  for left in short_texts() {
    for right in short_texts() {
      (before, after) = (left.char_list().last(), right.char_list().first())
      parts_words = is_word_at(before) and is_word_at(after)
      parts_number = parts_words and (is_digit_at(before) or is_digit_at(after))

      // A first and a last word make it a valid name or street.
      closed = "x {left}{right} y"
      for gap in [" ", ".", ",", ". ", " , "] {
        open = "x {left}{gap}{right} y"
        expect is_same_person(open, closed) == not parts_words
        expect (key_of(open, "AB1") == key_of(closed, "AB1")) == not parts_number
      }
    }
  }
}

// The characters that Unicode's own tables give a property or a category.
fn chars_with(property: Str) -> List<Char> {
  ranges = unicode.property_ranges(property) else panic("Unicode has that property")
  var chars = List<Char>()
  for range in ranges.chunks(2) {
    for code in range[0]..=range[1] { chars.push(Char.of(u32(code)) else continue) }
  }

  chars
}

// Whether the two are the same between letters and between digits, in every part of an envelope.
fn are_alike(one: Str, other: Str) -> Bool {
  ["s", "1"].all(beside => {
    (a, b) = ("{beside}{one}{beside}", "{beside}{other}{beside}")
    is_same_person(a, b) and key_of(a, a) == key_of(b, b)
  })
}

test "every dash that Unicode knows is a hyphen" {
  expect chars_with("Dash").filter(c => not are_alike("{c}", "-")) == []
}

test "every wide, narrow or small form of punctuation is the plain one, as is every wide letter" {
  wide = chars_with("Assigned").filter(c => c is '\u{ff01}'..='\u{ffef}')
  expect (chars_with("P") + wide).filter(c => not are_alike("{c}", unicode.nfkc("{c}"))) == []
}

test "other look-alikes are the same too, but a raised number or a fraction isn't a digit" {
  expect "`\u{b4}\u{2b9}\u{2bb}\u{2bc}\u{2018}\u{2019}\u{201b}\u{2032}".chars.all(
    c => are_alike("{c}", "'")
  )
  expect "\u{60c}\u{6d4}\u{3001}\u{3002}\u{2800}\u{3164}".chars.all(c => are_alike("{c}", " "))
  expect are_alike("\u{15f}\u{162}", "\u{219}\u{21a}") and not are_alike("\u{15f}", "s")
  expect not are_alike("\u{b2}", "2") and not are_alike("\u{bd}", "1/2")
}

// Each plain mark, and all that count as it. Some are here as its wide, capital or Greek form.
const quotation_marks: List<(Text, Text)> = [
  (
    "'",
    "'`\u{b4}\u{2b9}\u{2bb}\u{2bc}\u{2bd}\u{374}\u{5f3}\u{1fef}\u{1ffd}"
      + "\u{2018}\u{2019}\u{201b}\u{2032}\u{a78b}\u{a78c}\u{ff07}\u{ff40}",
  ),
  ("\"", "\"\u{5f4}\u{201c}\u{201d}\u{ff02}"),
]

test "just its look-alikes count as an apostrophe or a quotation mark" {
  (mark, look_alikes) = each(quotation_marks)
  candidates = chars_with("P") + chars_with("S") + chars_with("Lm") + chars_with("Cased")
  expect candidates.filter(c => are_alike("{c}", mark)).sorted() == look_alikes.char_list()
}

// Whether the two are the same as a name, as a street and as a postcode, or in none of those.
fn are_same_everywhere(a: Str, b: Str) -> Bool {
  is_same = is_same_person(a, b)
  expect (key_of(a, "AB1") == key_of(b, "AB1")) == is_same
  expect (key_of("Elm", a) == key_of("Elm", b)) == is_same
  is_same
}

test "a look-alike is the plain mark, whatever is on either side of it" {
  texts = short_texts()
  for (mark, look_alikes) in quotation_marks + [("1-", "\u{30fc}\u{ff70}")] {
    for c in look_alikes.chars {
      typed = "{mark[..mark.size - 1]}{c}"
      for text in texts {
        expect are_same_everywhere("x{text}{typed}y", "x{text}{mark}y")
        expect are_same_everywhere("x{typed}{text}y", "x{mark}{text}y")
      }
    }
  }
}

test "the Japanese long vowel is a hyphen straight after any digit, and after nothing else" {
  vowel = each("\u{30fc}", "\u{ff70}")
  others = chars_with("Katakana") + chars_with("Nl") + chars_with("No") + "a一-\u{30fc}".char_list()
  expect chars_with("Nd").filter(c => not are_same_everywhere("x{c}{vowel}2", "x{c}-2")) == []
  expect others.filter(c => are_same_everywhere("x{c}{vowel}2", "x{c}-2")) == []
  expect not are_same_everywhere("{vowel}2", "-2")
  expect are_same_everywhere("1{vowel}{vowel}2", "1-{vowel}2")

  // What doesn't count can't come between them, and in a postcode that includes a space.
  expect are_same_everywhere("1\u{200b}{vowel}2", "1-2")
  expect key_of("Elm", "1 {vowel} 2") == key_of("Elm", "1-2")
  expect key_of("1 {vowel}2", "AB1") != key_of("1-2", "AB1")
    and not is_same_person("1 {vowel}2", "1-2")
}

test "every letter is the same in either case, by Unicode's rules and by Turkish ones" {
  differ = chars_with("Cased").filter(c => {
    letter = "{c}"
    cases = [
      unicode.upper(letter),
      unicode.lower(letter),
      "{unicode.title_char(c)}",
      unicode.upper(letter.replace("i", "\u{130}")),
      unicode.lower(letter.replace("I", "\u{131}").replace("\u{130}", "i")),
    ]

    not cases.all(other => are_alike(letter, other))
  })

  expect differ == []
  expect not are_alike("\u{17c}", "z")  // The dot on another letter is an accent.
}

// If this fails, the orders that are saved would no longer be found. Add 1 to `key_version`.
test "keys are spelled as they were when they were saved" {
  expect key_version == 5
  expect Person(" Tom\u{a0} Lee,Jr. ").key == "tom lee jr"
  expect Person("RENE\u{301}E Stra\u{df}\u{200b}e").key == "ren\u{e9}e strasse"
  expect Person("O{each("'", "\u{2018}", "\u{2019}", "\u{2bc}")}Neil").key == "o'neil"
  expect Person("Lee{each("-", "\u{2010}", "\u{2014}")}Day").key == "lee-day"
  expect key_of("Flat 2, 1 Elm Rd.", "AB1 2CD") == "flat 2 1 elmrd,ab12cd"
  expect Person("\u{218}tefan\u{3164}\u{ff30}op").key == "\u{15f}tefan pop"
  expect Person("\u{130}pek Y\u{131}lmaz").key == "ipek yilmaz"
  expect Person("Lee - Day (Jr.)").key == "lee-day(jr)"
  expect Person("\u{201c}Bob\u{201d} O\u{2bd}Neil").key == "\"bob\"o'neil"
  expect key_of("ｺｰﾎﾟ１ー２", "１５１ｰ００７１") == "コーポ1-2,151-0071"
}

test "a name has to be one readable line" {
  unreadable = each("", " ", ".,", "\u{200b}", "\u{3164}", "Ann\nLee", "Ann \u{202e}eeL")
  expect Name.of(unreadable) is none
  expect Name.of("\u{e9}".repeat(200)) is not none and Name.of("a".repeat(201)) is none
}

test "a street and a postcode are each one readable line" {
  unreadable = each("", ".,", "1\nElm", "1 \u{202e}mlE")
  expect Street.of(unreadable) is none and Postcode.of(unreadable) is none
  expect Street.of("\u{e9}".repeat(200)) is not none and Street.of("a".repeat(201)) is none
  expect Postcode.of("\u{e9}".repeat(20)) is not none and Postcode.of("a".repeat(21)) is none
}

test "no name has an empty key" (name: Name) { expect not Person(name).key.is_empty() }
