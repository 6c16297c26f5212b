// When two names count as the same, for guests and for households.
import unicode

// Names have the same key if they differ only in case, spacing, invisible characters or the shape
// of an apostrophe, all of which depend on the device that they were typed on.
pub fn name_key(name: Str) -> Text {
  var visible = ""
  for char in name.chars {
    if unicode.is_default_ignorable(char) { continue }
    visible.push_char(if char is '’' | '‘' | 'ʼ' { '\'' } else { char })
  }

  unicode.name_key(unicode.words(visible).join(" "))
}
