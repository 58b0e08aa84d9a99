// Compares names and invoice numbers as a reader would, so that two which look the same are one.
import unicode

// Returns the first name that repeats an earlier one, as it was given.
pub fn first_repeat(names: [Text]) -> Text? {
  var seen = Set<Text>()
  for name in names {
    if not seen.add(comparison_key(name)) { return name }
  }

  none
}

const dot_above: Char = '\u{307}'

// Ignores invisible characters, case, lookalikes, and white space at either end. Any other run of
// white space counts as one space. Accents still count.
fn comparison_key(name: Str) -> Text {
  var visible = ""
  for character in name.chars {
    if not unicode.is_default_ignorable(character) { visible.push_char(character) }
  }

  // With accents apart from their letters, İ is an i and then a dot, perhaps after other marks.
  folded = unicode.nfd(unicode.name_key(unicode.words(visible).join(" ")))
  var key = "", is_on_i = false
  for character in folded.chars {
    plain = plain_form(character)
    if unicode.category(plain) is not :nonspacing_mark { is_on_i = plain == 'i' }
    if not (is_on_i and plain == dot_above) { key.push_char(plain) }
  }

  key
}

fn plain_form(character: Char) -> Char {
  match character {
    'ı' => 'i'
    '\u{2010}'..='\u{2015}' | '\u{2212}' => '-'  // The hyphens and dashes, and the minus sign.
    '‘' | '’' => '\''
    else => character
  }
}
