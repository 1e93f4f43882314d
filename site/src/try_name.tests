test "only the spaces at a name's ends are dropped" {
  expect from_typed("  Slow shuffle ") == "Slow shuffle"
  expect from_typed("\u{3000}\ta  <b>/%20\u{a0}") == "a  <b>/%20"
  expect from_typed("") == "" and from_typed(" ".repeat(30)) == ""
}

test "a name has up to 24 characters as a reader sees them, however they're made up" {
  character =
    each("a", "ë", "e\u{308}", "雪", "한", "🐧", "🇳🇴", "👩🏽\u{200d}❤\u{fe0f}\u{200d}💋\u{200d}👨🏿")
  expect from_typed(" {character.repeat(24)} ") == character.repeat(24)
  expect from_typed(character.repeat(25)) is none
}

test "a pile of accents counts once for each 16 code points" {
  expect [15, 16, 31, 32].map(accents => length("e" + "\u{308}".repeat(accents))) == [1, 2, 2, 3]
  expect from_typed("e" + "\u{308}".repeat(384)) is none
}

test "a name that was kept can be given again" (typed: Text) {
  if from_typed(typed) is some(name) { expect from_typed(name) == name }
}
