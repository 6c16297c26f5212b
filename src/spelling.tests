// The rules and the claims about new names all rest on is_readable.

const letters_and_digits: [Str] = ["a", "É", "李", "ع", "क", "한", "𠮷", "7", "٣"]

const others: [Str] = [
  " ", "\t", ".", "’", "🙂", "\u{a0}", "\u{ad}", "\u{301}", "\u{115f}", "\u{1160}", "\u{200b}",
  "\u{200c}", "\u{200e}", "\u{2060}", "\u{2800}", "\u{3164}", "\u{fe0f}", "\u{ffa0}", "\u{13441}",
  "\u{13442}",
]

const controls: [Str] = [
  "\u{0}",
  "\u{8}",
  "\n",
  "\u{b}",
  "\r",
  "\u{1b}",
  "\u{7f}",
  "\u{85}",
  "\u{9f}",
  "\u{2028}",
  "\u{2029}",
]

fn filler(picks: [u8]) -> Text { picks.map(pick => Text(others[pick % others.size])).join("") }

test "a name needs one letter or digit that can be seen" (before: List<u8>, after: List<u8>) {
  (start, end) = (filler(before), filler(after))
  expect not is_readable("{start}{end}")
  for letter in letters_and_digits { expect is_readable("{start}{letter}{end}") }
}

test "a name has no control character, wherever it stands" (picks: List<u8>) {
  gap = filler(picks)
  for control in controls {
    for name in ["{control}{gap}A", "A{gap}{control}B", "A{gap}{control}"] {
      expect not is_readable(name)
    }
  }
}
