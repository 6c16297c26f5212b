// The rules and the claims about new names all rest on is_readable and name_key.

const letters_and_digits: [Str] = ["a", "É", "李", "ع", "क", "한", "𠮷", "7", "٣"]

const others: [Str] = [
  " ", "\t", ".", "’", "🙂", "\u{a0}", "\u{ad}", "\u{301}", "\u{115f}", "\u{1160}", "\u{200b}",
  "\u{200c}", "\u{200e}", "\u{2060}", "\u{2800}", "\u{3164}", "\u{fe0f}", "\u{ffa0}", "\u{13441}",
  "\u{13442}",
]

const controls: [Str] = [
  "\u{0}",
  "\u{8}",
  "\n",
  "\u{b}",
  "\r",
  "\u{1b}",
  "\u{7f}",
  "\u{85}",
  "\u{9f}",
  "\u{2028}",
  "\u{2029}",
]

fn filler(picks: [u8]) -> Text { picks.map(pick => Text(others[pick % others.size])).join("") }

test "a name needs one letter or digit that can be seen" (before: List<u8>, after: List<u8>) {
  (start, end) = (filler(before), filler(after))
  expect not is_readable("{start}{end}")
  for letter in letters_and_digits { expect is_readable("{start}{letter}{end}") }
}

test "a name has no control character, wherever it stands" (picks: List<u8>) {
  gap = filler(picks)
  for control in controls {
    for name in ["{control}{gap}A", "A{gap}{control}B", "A{gap}{control}"] {
      expect not is_readable(name)
    }
  }
}

// ## Names that count as the same

// Each row has the ways to type one letter or sign, and no two rows count as the same.
const signs: List<List<Text>> = [
  ["'", "’", "‘", "ʼ", "´", "`", "＇"],
  ["i", "I", "İ", "ı", "I\u{307}", "i\u{307}"],
  ["í", "Í", "i\u{301}", "ı\u{301}", "İ\u{301}"],
  ["ị", "Ị", "İ\u{323}", "I\u{323}\u{307}"],
  ["ï", "Ï"],
  ["l", "L"],
  ["e", "E"],
  ["é", "É", "e\u{301}", "E\u{200d}\u{301}"],
  ["ė", "Ė", "e\u{307}"],
  ["s", "S"],
  ["ş", "Ş", "s\u{327}"],
  ["σ", "ς", "Σ"],
  ["王"],
  ["1"],
  ["-"],
  ["."],
  ["\""],
]

const blanks: [Str] = [
  "",
  " ",
  "  ",
  "\t",
  "\u{a0}",
  "\u{2009}",
  "\u{202f}",
  "\u{3000}",
  "\u{ad}",
  "\u{200b}",
  "\u{feff}",
]

// One sign of a name, in one of its forms, and the blank after it.
data Stroke { sign: u8, form: u8, blank: u8 }

fn typed(strokes: [Stroke]) -> Text {
  strokes
    .map(stroke => {
      forms = signs[stroke.sign % signs.size]
      "{forms[stroke.form % forms.size]}{blanks[stroke.blank % blanks.size]}"
    })
    .join("")
}

test "a name is the same however its signs are typed and spaced" (strokes: List<Stroke>) {
  plain = strokes.map(stroke => Stroke { ..stroke, form: 0, blank: 0 })
  expect name_key(typed(strokes)) == name_key(typed(plain))
}

test "a name with another sign, or one more, is a different name" (
  before: List<Stroke>,
  one: Stroke,
  other: Stroke,
  after: List<Stroke>,
) {
  key = name_key(typed(before + [one] + after))
  expect key != name_key(typed(before + after))
  expect (key == name_key(typed(before + [other] + after)))
    == (one.sign % signs.size == other.sign % signs.size)
}

test "a curled apostrophe reads as a plain one, and a mark that's typed in its place doesn't" {
  for curled in ["’", "‘", "ʼ"] { expect takes_name("O´Neil", "O{curled}Neil", "O'Neil") }
  for stand_in in ["`", "＇"] { expect not takes_name("O´Neil", "O{stand_in}Neil", "O'Neil") }
  expect takes_name("O'Neil", "O´Neil", "O´Neil")
}
