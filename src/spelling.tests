// These go through the file's checks, so they also test which key each kind of name is given.
import json
import ./order { Fixture, Name }
import ./order_file { complaint, draw_complaint }
import ./samples { doubles, order_of, singles }

test "a player has one spelling" {
  other = each("ann lee", "Ann  Lee", "Ann Lee ")
  second = each(singles("M2", other, "Cat"), doubles("M2", "Cat/Dee", "Eve/{other}"))
  expect draw_complaint([singles("M1", "Ann Lee", "Bea"), second])
    == "\"Ann Lee\" and \"{other}\" look like the same player"
}

// Names are often pasted from a web page, and an order of play often has them in capitals.
test "a name is the same with another kind of space, with none, or in Turkish capitals" {
  (name, other) = each(
    ("Ann Lee", "Ann\u{a0}Lee"),
    ("山田 花子", "山田\u{3000}花子"),
    ("J. Smith", "J.Smith"),
    ("Ann Lee", "Ann Lee\u{200b}"),
    ("Işık", "IŞIK"),
    ("İpek", "ipek"),
  )
  expect draw_complaint([singles("M1", name, "Bea"), doubles("M2", "{other}/Cat", "Dee/Eve")])
    == "\"{name}\" and \"{other}\" look like the same player"
}

test "a name is the same without its accents or its punctuation" {
  (name, other) = each(
    ("José Núñez", "Jose Nunez"),
    ("O'Neil", "O’Neil"),
    ("O'Neil", "O`Neil"),
    ("O'Neil", "O´Neil"),
    ("Kaʻiulani", "Ka'iulani"),
    ("I. Świątek-Jones", "i SWIATEK JONES"),
    ("Nguyễn", "Nguyen"),
    ("ジョン・リー", "ジョン リー"),
  )
  second = each(singles("M2", "Cat", other), doubles("M2", "Cat/{other}", "Dee/Eve"))
  expect draw_complaint([singles("M1", name, "Bea"), second])
    == "\"{name}\" and \"{other}\" look like the same player"
}

test "digits and other scripts' marks tell players apart, and punctuation tells courts apart" {
  matches = [
    singles("M1", "José", "Lee 1"),
    singles("M2", "カトウ", "ガトウ"),
    doubles("M3", "José/Lee 2", "राम/रमा"),
    doubles("M4", "Łukasz/Lukasz", "Søren/Soren"),
  ]
  expect complaint(json.encode(order_of(["1-2", "12", "Café", "Cafe"], matches))) == "none"
}

test "another order, a look-alike letter or Greek capitals with no accent make another player" {
  (name, other) = each(("Ann Lee", "LEE Ann"), ("Ann", "\u{410}nn"), ("Σάκκαρη", "ΣΑΚΚΑΡΗ"))
  expect draw_complaint([singles("M1", name, other)]) == "none"
}

// ## Every way to type a name

// Each row has the ways to type one letter. I is the capital of both i and ı, so they share a row.
const alphabet: List<List<Text>> = [
  ["a", "A"],
  ["e", "E"],
  ["é", "É", "e\u{301}", "E\u{301}"],
  ["i", "I", "ı", "İ", "I\u{307}"],
  ["ss", "SS", "ß", "ẞ"],
  ["σ", "ς", "Σ"],
  ["ж", "Ж"],
  ["山"],
  ["1"],
]

// The spaces and invisible characters that a name may have.
const gaps: List<Text> = gaps_with("White_Space") + gaps_with("Default_Ignorable_Code_Point")

// Takes up to 16 characters from each of the property's ranges.
fn gaps_with(property: Str) -> List<Text> {
  ranges = unicode.property_ranges(property) else panic("no such property")
  var found = List<Text>()
  for range in ranges.chunks(2) {
    for code in range[0]..=min(range[1], range[0] + 15) {
      gap = "{Char.of(u32(code)) else panic("not a character")}"
      if Name.of("a{gap}") is not none { found.push(gap) }
    }
  }

  found
}

type Letter = Int where 0 <= it < 9

data Keystroke { letter: Letter, form: u8, gap: u8? }

fn typed(keys: [Keystroke]) -> Text {
  var text = ""
  for key in keys {
    forms = alphabet[key.letter]
    text.add(forms[Int(key.form) % forms.size])
    if key.gap is some(gap) { text.add(gaps[Int(gap) % gaps.size]) }
  }

  text
}

// The second name's keys, with as many of the first one's letters as are `kept`.
fn retype(keys: [Keystroke; 3], other_keys: [Keystroke; 3], kept: Letter) -> [Keystroke; 3] {
  var retyped = other_keys
  for at in 0..min(kept, 3) { retyped[at].letter = keys[at].letter }
  retyped
}

test "two courts clash just if they have the same letters" (
  keys: [Keystroke; 3],
  other_keys: [Keystroke; 3],
  kept: Letter,
) {
  retyped = retype(keys, other_keys, kept)
  (name, other) = (typed(keys), typed(retyped))
  is_same = keys.map(key => key.letter) == retyped.map(key => key.letter)
  expect complaint(json.encode(order_of([name, other], [])))
    == if is_same { "the court {other} is listed twice" } else { "none" }
}

// None of these is the acute or the dot that some of the alphabet's letters have already.
const accents: List<Text> = ["\u{300}", "\u{308}", "\u{323}", "\u{327}", "\u{328}\u{303}"]
const punctuation: List<Text> = gaps_with("Punctuation") + ["`", "´", "ʼ", "ʻ", "−"]

data Extras { accent: u8?, punctuation: u16?, is_composed: Bool }

fn Extras.accent_text(self) -> Text {
  if @accent is some(accent) { accents[Int(accent) % accents.size] } else { "" }
}

fn typed_with(keys: [Keystroke; 3], extras: [Extras; 3]) -> Text {
  var text = ""
  for at, extra in extras {
    letter = typed([keys[at]]) + extra.accent_text()
    text.add(if extra.is_composed { unicode.nfc(letter) } else { letter })
    if extra.punctuation is some(sign) { text.add(punctuation[Int(sign) % punctuation.size]) }
  }

  text
}

// A Latin letter is read without its accents, and any other with its marks.
fn reading(keys: [Keystroke; 3], extras: [Extras; 3]) -> List<Text> {
  [0, 1, 2].map(at => match alphabet[keys[at].letter][0][..] {
    "é" => "e"
    "a" | "e" | "i" | "ss" => alphabet[keys[at].letter][0]
    else => alphabet[keys[at].letter][0] + extras[at].accent_text()
  })
}

test "two players clash just if their names read the same" (
  keys: [Keystroke; 3],
  other_keys: [Keystroke; 3],
  kept: Letter,
  extras: [Extras; 3],
  other_extras: [Extras; 3],
) {
  retyped = retype(keys, other_keys, kept)
  plain = [Extras { accent: none, punctuation: none, is_composed: false }; 3]
  (added, other_added) = each((plain, plain), (extras, extras), (extras, other_extras))
  (name, other) = (typed_with(keys, added), typed_with(retyped, other_added))

  // These aren't read by `samples.side`, to which a slash means a pair.
  matches = [("M1", name), ("M2", other)].map(((id, player)) => Fixture {
    ..singles(id, "Bob", "Cat"),
    sides: [:players([Name(player)]), samples.side("Bob")],
  })

  expect draw_complaint(matches)
    == if reading(keys, added) == reading(retyped, other_added) and name != other {
      "\"{name}\" and \"{other}\" look like the same player"
    } else {
      "none"
    }
}
