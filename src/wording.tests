table Letter | lower: Str | upper: Str {
  r          | "r"        | "R"
  a          | "a"        | "A"
  a_ring     | "å"        | "A\u{30a}"
  sigma      | "ς"        | "Σ"
  stop       | "."        | "."
}

table Gap  | text: Str {
  nothing  | ""
  space    | " "
  tab      | "\t"
  lines    | "\r\n\n"
  no_break | "\u{a0}"
  wide     | "\u{3000}"
}

data Keystroke { gap: Gap, letter: Letter, is_upper: Bool }

fn typed(keys: [Keystroke], end: Gap = :nothing) -> Text {
  keys.map(it => it.gap.text + if it.is_upper { it.letter.upper } else { it.letter.lower }).join("")
    + end.text
}

test "case and white space make no difference" (keys: List<Keystroke>, end: Gap) {
  expect fingerprint(typed(keys, end)) == fingerprint(keys.map(it => it.letter.lower).join(""))
}

test "any other difference does" (first: List<Keystroke>, second: List<Keystroke>) {
  is_same = first.map(it => it.letter) == second.map(it => it.letter)
  expect (fingerprint(typed(first)) == fingerprint(typed(second))) == is_same
}

expect fingerprint("Straße") == fingerprint("STRASSE")

test "every letter matches its own capital and small forms" {
  set_time_limit(2m)
  var unmatched = List<Text>()
  for code in 0..0x20000 {
    letter = "{Char.of(u32(code)) else continue}"
    for form in [unicode.upper(letter), unicode.lower(letter)] {
      if form != letter and fingerprint(form) != fingerprint(letter) { unmatched.push(letter) }
    }
  }

  expect unmatched.is_empty()
}

test "I, İ, ı and i are one letter, whatever accents it has and whatever is beside it" {
  accents = ["", "\u{301}", "\u{307}", "\u{323}", "\u{328}\u{301}"]
  (accent, around) = (accents[each(0..accents.size)], each("", "i", "f", "ż"))
  for letter in ["I", "İ", "ı", "I\u{307}"] {
    text = "{around}{letter}{accent}{around}"
    for spelling in [unicode.nfc(text), unicode.nfd(text)] {
      expect fingerprint(spelling) == fingerprint("{around}i{accent}{around}")
    }
  }
}

test "other dots and accents still count" {
  (first, second) = each(("iż", "iz"), ("í", "i"), ("ï", "i"), ("ị", "i"), ("ii", "i"), ("ü", "u"))
  expect fingerprint(first) != fingerprint(second)
}
