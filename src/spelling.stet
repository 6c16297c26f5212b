// What a new name needs, and when two names count as the same, for guests and for households.
import calls
import unicode

// Names have the same key if they differ only in case, spacing, invisible characters or the shape
// of an apostrophe, all of which depend on the device that they were typed on.
pub fn name_key(name: Str) -> Text {
  var visible = ""
  for char in name.chars {
    if unicode.is_default_ignorable(char) { continue }
    visible.push_char(if char is '’' | '‘' | 'ʼ' { '\'' } else { char })
  }

  unicode.name_key(unicode.words(visible).join(" "))
}

// This isn't part of the type Name, since earlier releases saved names that it would refuse.
pub fn is_readable(name: Str) -> Bool { has_letter_or_digit(name) and not has_control(name) }

// `subject` begins the refusal, which can't quote a name that nobody can see.
pub fn check_readable(name: Str, subject: Str) {
  claim succeeds == is_readable(name)

  if has_control(name) {
    fail calls.invalid("{subject} can't hold a line break or another control character.")
  }

  if not has_letter_or_digit(name) {
    fail calls.invalid("{subject} needs a letter or a digit that can be seen.")
  }
}

// A few letters are drawn as nothing: the Hangul fillers, which are ignorable, and two hieroglyphs.
fn has_letter_or_digit(name: Str) -> Bool {
  for char in name.chars {
    if unicode.is_default_ignorable(char) or char is '\u{13441}' | '\u{13442}' { continue }
    if unicode.is_letter(char) or unicode.is_digit(char) { return true }
  }

  false
}

fn has_control(name: Str) -> Bool {
  for char in name.chars {
    if char == '\t' { continue }
    if unicode.category(char) is :control | :line_separator | :paragraph_separator { return true }
  }

  false
}
