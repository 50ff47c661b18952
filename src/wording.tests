table Letter | lower: Str | upper: Str {
  r          | "r"        | "R"
  a          | "a"        | "A"
  a_ring     | "å"        | "A\u{30a}"
  sigma      | "ς"        | "Σ"
  stop       | "."        | "."
}

table Gap  | text: Str {
  nothing  | ""
  space    | " "
  tab      | "\t"
  lines    | "\r\n\n"
  no_break | "\u{a0}"
  wide     | "\u{3000}"
}

data Keystroke { gap: Gap, letter: Letter, is_upper: Bool }

fn typed(keys: [Keystroke], end: Gap = :nothing) -> Text {
  keys.map(it => it.gap.text + if it.is_upper { it.letter.upper } else { it.letter.lower }).join("")
    + end.text
}

test "case and white space make no difference" (keys: List<Keystroke>, end: Gap) {
  expect fingerprint(typed(keys, end)) == fingerprint(keys.map(it => it.letter.lower).join(""))
}

test "any other difference does" (first: List<Keystroke>, second: List<Keystroke>) {
  is_same = first.map(it => it.letter) == second.map(it => it.letter)
  expect (fingerprint(typed(first)) == fingerprint(typed(second))) == is_same
}

expect fingerprint("Straße") == fingerprint("STRASSE")
