// What a new name needs, and when two names count as the same, for guests and for households.
//
// Apostrophes are made plain in two places, on purpose. `plain_form` takes the curled ones, which
// read as ' does. `name_key` also takes the marks that are typed in its place. Those look
// different, so they still sort apart, and tell a saved pair of names apart in `takes_name`.
// The households' indexes are saved by both functions, so a change to either needs `stet accept`.
import calls
import unicode

// Two names are the same if they have the same key. It leaves out case, spaces, invisible
// characters, the shape of an apostrophe and the dot of an I, which depend on who types the name.
pub fn name_key(name: Str) -> Text {
  var key = "", is_on_i = false
  for char in unicode.nfd(plain_form(name).replace(" ", "")).chars {
    if unicode.mark_category(char) is none { is_on_i = char is 'i' | 'ı' }
    match char {
      '\u{307}' if is_on_i => {}  // İ is an I and this dot.
      'ı' => key.push('i')
      '´' | '`' | '＇' => key.push('\'')
      else => key.push_char(char)
    }
  }

  key
}

// A name as it reads: in lower case, with single spaces, no invisible characters and no curled
// apostrophes. Lists are sorted by this.
pub fn plain_form(name: Str) -> Text {
  var visible = ""
  for char in name.chars {
    if unicode.is_default_ignorable(char) { continue }
    visible.push_char(if char is '’' | '‘' | 'ʼ' { '\'' } else { char })
  }

  unicode.name_key(unicode.words(visible).join(" "))
}

// Whether whoever is called `was` would take `other`'s name by changing to `name`. Earlier releases
// saved names that have the same key. Those can be kept or respelled, but not made to read alike.
pub fn takes_name(was: Str, name: Str, other: Str) -> Bool {
  key = name_key(name)
  if key != name_key(other) { return false }
  if key != name_key(was) { return true }

  form = plain_form(name)
  form != plain_form(was) and form == plain_form(other)
}

// This isn't part of the type Name, since earlier releases saved names that it would refuse.
pub fn is_readable(name: Str) -> Bool { has_letter_or_digit(name) and not has_control(name) }

// `subject` begins the refusal, which can't quote a name that nobody can see.
pub fn check_readable(name: Str, subject: Str) {
  claim succeeds == is_readable(name)

  if has_control(name) {
    fail calls.invalid("{subject} can't hold a line break or another control character.")
  }

  if not has_letter_or_digit(name) {
    fail calls.invalid("{subject} needs a letter or a digit that can be seen.")
  }
}

// A few letters are drawn as nothing: the Hangul fillers, which are ignorable, and two hieroglyphs.
fn has_letter_or_digit(name: Str) -> Bool {
  for char in name.chars {
    if unicode.is_default_ignorable(char) or char is '\u{13441}' | '\u{13442}' { continue }
    if unicode.is_letter(char) or unicode.is_digit(char) { return true }
  }

  false
}

fn has_control(name: Str) -> Bool {
  for char in name.chars {
    if char == '\t' { continue }
    if unicode.category(char) is :control | :line_separator | :paragraph_separator { return true }
  }

  false
}
