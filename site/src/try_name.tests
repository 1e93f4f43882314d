test "only the spaces at a name's ends are dropped" {
  expect from_typed("  Slow shuffle ") == "Slow shuffle"
  expect from_typed("\u{3000}\ta  <b>/%20\u{a0}") == "a  <b>/%20"
  expect from_typed("") == "" and from_typed(" ".repeat(30)) == ""
}

test "a name has up to 24 characters as a reader sees them, however they're made up" {
  character =
    each("a", "ë", "e\u{308}", "雪", "한", "🐧", "🇳🇴", "👩🏽\u{200d}❤\u{fe0f}\u{200d}💋\u{200d}👨🏿")
  expect from_typed(" {character.repeat(24)} ") == character.repeat(24)
  expect from_typed(character.repeat(25)) is none
}

test "a pile of accents counts once for each 16 code points" {
  expect [15, 16, 31, 32].map(accents => length("e" + "\u{308}".repeat(accents))) == [1, 2, 2, 3]
  expect from_typed("e" + "\u{308}".repeat(384)) is none
}

test "a name that was kept can be given again" (typed: Text) {
  if from_typed(typed) is some(name) { expect from_typed(name) == name }
}

test "each line break becomes one space, and nothing else does" {
  expect on_one_line("a\nb\rc\r\nd\n\re\r\r\n\nf") == "a b c d  e   f"
  expect on_one_line("a\t\u{b}\u{c}\u{85}\u{2028}b") == "a\t\u{b}\u{c}\u{85}\u{2028}b"
}

// Line breaks, and characters that join on to a space or to each other.
const pieces: List<Text> = [
  "a",
  " ",
  "\n",
  "\r",
  "\r\n",
  "\u{308}",
  "\u{308}".repeat(16),
  "\u{600}",
  "\u{200d}",
  "🐧",
  "🇳",
]

test "the longest name that an earlier page kept is still accepted on one line" (picks: List<u8>) {
  middle = picks.map(pick => pieces[Int(pick) % pieces.size]).join("")
  start = unicode.first_graphemes("a{middle}", 20)
  if length("{start}b") > 24 { return }
  earlier = "{start}b" + "c".repeat(24 - length("{start}b"))
  expect from_typed(on_one_line(earlier)) == on_one_line(earlier)
}
