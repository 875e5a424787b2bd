// When two names are spellings of one. They are if they have the same key.
import unicode

pub fn court_key(name: Str) -> Text { without_case_or_spacing(name) }

pub fn player_key(name: Str) -> Text {
  without_latin_accents(without_punctuation(without_case_or_spacing(name)))
}

// Invisible characters count as spacing.
fn without_case_or_spacing(name: Str) -> Text {
  var visible = ""
  for c in name.chars {
    if not c.is_space() and not unicode.is_default_ignorable(c) { visible.push_char(c) }
  }

  // Turkish pairs ı with I and i with İ, which name_key doesn't, so all four become i.
  unicode.name_key(visible).replace("ı", "i").replace("i\u{307}", "i")
}

fn without_punctuation(name: Str) -> Text {
  var kept = ""
  for c in name.chars {
    if not is_punctuation(c) { kept.push_char(c) }
  }

  kept
}

// People type these for an apostrophe or a hyphen, though Unicode calls them symbols or letters.
const punctuation_lookalikes: Str =
  "`´\u{2b9}\u{2bb}\u{2bc}\u{2bd}\u{2be}\u{2bf}\u{2c8}\u{2ca}\u{2cb}\u{2212}"

fn is_punctuation(c: Char) -> Bool {
  unicode.category(c).label.starts_with("P") or punctuation_lookalikes.chars.has(c)
}

// NFD puts each accent after its letter, as a character that inherits that letter's script.
fn without_latin_accents(name: Str) -> Text {
  var kept = "", is_latin = false
  for c in unicode.nfd(name).chars {
    match unicode.script(c) {
      :inherited => if is_latin { continue }
      script => is_latin = script is :latin
    }

    kept.push_char(c)
  }

  kept
}
