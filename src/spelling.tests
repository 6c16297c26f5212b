// The rules and the claims about new names all rest on is_readable and name_key.
import calls { Edit }
import server/scenarios
import ./booking
import ./helpers {
  find_id, joining, march, moving_to, open_pool, party, refusal, renaming, resident,
}
import ./households { Details }
import ./main { play }
import ./moving
import ./state { Name }

const letters_and_digits: [Str] = ["a", "É", "李", "ع", "क", "한", "𠮷", "7", "٣"]

const others: [Str] = [
  " ", "\t", ".", "’", "🙂", "\u{a0}", "\u{ad}", "\u{301}", "\u{115f}", "\u{1160}", "\u{200b}",
  "\u{200c}", "\u{200e}", "\u{2060}", "\u{2800}", "\u{3164}", "\u{fe0f}", "\u{ffa0}", "\u{13441}",
  "\u{13442}",
]

const controls: [Str] = [
  "\u{0}",
  "\u{8}",
  "\n",
  "\u{b}",
  "\r",
  "\u{1b}",
  "\u{7f}",
  "\u{85}",
  "\u{9f}",
  "\u{2028}",
  "\u{2029}",
]

fn filler(picks: [u8]) -> Text { picks.map(pick => Text(others[pick % others.size])).join("") }

test "a name needs one letter or digit that can be seen" (before: List<u8>, after: List<u8>) {
  (start, end) = (filler(before), filler(after))
  expect not is_readable("{start}{end}")
  for letter in letters_and_digits { expect is_readable("{start}{letter}{end}") }
}

test "a name has no control character, wherever it stands" (picks: List<u8>) {
  gap = filler(picks)
  for control in controls {
    for name in ["{control}{gap}A", "A{gap}{control}B", "A{gap}{control}"] {
      expect not is_readable(name)
    }
  }
}

// ## Names that count as the same

// Each row has the ways to type one letter or sign, and no two rows count as the same.
const signs: List<List<Text>> = [
  ["'", "’", "‘", "ʼ", "´", "`", "＇"],
  ["i", "I", "İ", "ı", "I\u{307}", "i\u{307}"],
  ["í", "Í", "i\u{301}", "ı\u{301}", "İ\u{301}"],
  ["ị", "Ị", "İ\u{323}", "I\u{323}\u{307}"],
  ["ï", "Ï"],
  ["l", "L"],
  ["e", "E"],
  ["é", "É", "e\u{301}", "E\u{200d}\u{301}"],
  ["ė", "Ė", "e\u{307}"],
  ["s", "S"],
  ["ş", "Ş", "s\u{327}"],
  ["σ", "ς", "Σ"],
  ["王"],
  ["1"],
  ["-"],
  ["."],
  ["\""],
]

const blanks: [Str] = [
  "",
  " ",
  "  ",
  "\t",
  "\u{a0}",
  "\u{2009}",
  "\u{202f}",
  "\u{3000}",
  "\u{ad}",
  "\u{200b}",
  "\u{feff}",
]

// One sign of a name, in one of its forms, and the blank after it.
data Stroke { sign: u8, form: u8, blank: u8 }

fn typed(strokes: [Stroke]) -> Text {
  strokes
    .map(stroke => {
      forms = signs[stroke.sign % signs.size]
      "{forms[stroke.form % forms.size]}{blanks[stroke.blank % blanks.size]}"
    })
    .join("")
}

test "a name is the same however its signs are typed and spaced" (strokes: List<Stroke>) {
  plain = strokes.map(stroke => Stroke { ..stroke, form: 0, blank: 0 })
  expect name_key(typed(strokes)) == name_key(typed(plain))
}

test "a name with another sign, or one more, is a different name" (
  before: List<Stroke>,
  one: Stroke,
  other: Stroke,
  after: List<Stroke>,
) {
  key = name_key(typed(before + [one] + after))
  expect key != name_key(typed(before + after))
  expect (key == name_key(typed(before + [other] + after)))
    == (one.sign % signs.size == other.sign % signs.size)
}

test "a curled apostrophe reads as a plain one, and a mark that's typed in its place doesn't" {
  for curled in ["’", "‘", "ʼ"] { expect takes_name("O´Neil", "O{curled}Neil", "O'Neil") }
  for stand_in in ["`", "＇"] { expect not takes_name("O´Neil", "O{stand_in}Neil", "O'Neil") }
  expect takes_name("O'Neil", "O´Neil", "O´Neil")
}

// ## Through the routes

// The ways in which a keyboard or a contact list may give one name.
const gaps: [Str] = ["", " ", "  ", "\t", "\u{a0}", "\u{3000}", " \u{200b} "]
const apostrophes: [Str] = ["'", "’", "‘", "ʼ", "´", "`", "＇"]
const edges: [Str] = ["", " ", "\u{200e}", "\u{202c} ", "\u{feff}"]
const neils: [Str] = ["Neil", "NEIL", "NEİL", "Neıl", "Ne il"]
const zoes: [Str] = ["Zoë", "ZOË", "Zoe\u{308}", "Zo\u{ad}ë"]

data Spelling { start: u8, zoe: u8, gap: u8, apostrophe: u8, neil: u8, end: u8 }

fn pick(choices: [Str], number: u8) -> Text { choices[number % choices.size] }

fn Spelling.name(self) -> Name {
  first = "{pick(edges, @start)}{pick(zoes, @zoe)}"
  last = "O{pick(apostrophes, @apostrophe)}{pick(neils, @neil)}{pick(edges, @end)}"
  "{first}{pick(gaps, @gap)}{last}"
}

// The proofs about repeated names use the code's own idea of when two are the same.
test "no route takes a name twice, however it's typed" (first: Spelling, second: Spelling)
    with scenarios {
  set_time_limit(5m)
  play(() => {
    (manager, ann) = (open_pool(), resident("ann", "Rivera"))
    (taken, again) = (first.name(), second.name())
    expect ann.send(Server.booking.book(march(6), [copy taken, "Zoe O'Neil", "Zoë ONeil"], 3)) == 3
    expect refusal(ann, Server.booking.book(march(6), [copy again], 9)).contains("twice")
    expect refusal(ann, Server.booking.book(march(7), [copy taken, copy again], 9))
      .contains("twice")
    expect refusal(ann, renaming(ann, "Zoë ONeil", again)).contains("twice")

    manager.send(Server.households.add(taken, 30))
    id = find_id("Rivera") else panic("Ann lives there")
    edited =
      Edit.of(Details { name: "Rivera", allowance: 30 }, Details { name: again, allowance: 30 })
    expect refusal(manager, Server.households.add(again, 30)).contains("both be called")
    expect refusal(manager, Server.households.change(id, edited)).contains("both be called")
  })
}

test "a name that differs only in spacing is refused by every route that takes one" with scenarios {
  play(() => {
    (manager, ann, bo) = (open_pool(), resident("ann", "Rivera"), resident("bo", "Chen"))
    _ = ann.send(Server.booking.book(march(9), ["Mary Ann", "Theo"], 2))
    _ = ann.send(party(10, "MaryAnn"))
    twice = "MaryAnn would be on your list twice for Tuesday, March 9."
    expect refusal(ann, renaming(ann, "Theo", "MaryAnn")) == twice
    expect refusal(ann, moving_to(ann, "MaryAnn", 9)) == twice
    expect ann.send(Server.moving.repeats(march(10))).map(it => it.dates) == [[march(9)]]
    _ = bo.send(party(9, "A B C D E F"))
    expect refusal(ann, joining("MaryAnn", 5, day: 9)) == twice

    manager.send(Server.households.add("De Luca", 30))
    expect refusal(manager, Server.households.add("DeLuca", 30))
      == "Two households can't both be called DeLuca."
  })
}

test "no guest is renamed to a name that can't be read, and no household gets one" with scenarios {
  play(() => {
    (manager, bo) = (open_pool(), resident("bo", "Chen"))
    _ = bo.send(party(1, "Zoe"))
    chen = copy manager.send(Server.households.list())[0]
    for (name, why) in [("\u{2800}", "be seen"), ("\u{3164}", "be seen"), ("A\nB", "line break")] {
      edited = Edit.of(chen.details, Details { name, allowance: 30 })
      expect refusal(bo, renaming(bo, "Zoe", name)).contains(why)
      expect refusal(manager, Server.households.change(chen.id, edited)).contains(why)
    }

    for name in ["\u{2800}", "A\u{0}B", "A\rB"] {
      expect refusal(manager, Server.households.add("Okafor\n\n{name}", 30))
        .starts_with("The name on line 3")
    }

    expect manager.send(Server.households.list()) == [chen]
  })
}
