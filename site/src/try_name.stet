// What a try may be called.
import unicode

pub const most_characters = 24

// A character can have any number of accents, so without this a name could be of any size. The
// longest emoji has 10.
const code_points_in_a_character = 16

// Counts the characters that a reader sees, leaving out the spaces at the ends.
pub fn length(typed: Str) -> Int {
  var count = 0
  for character in unicode.graphemes(unicode.trim(typed)) {
    count += character.char_count().ceil_div(code_points_in_a_character)
  }

  count
}

// Each line break becomes one space. A carriage return and then a line feed are one break, as
// they're one character, so this never makes a name longer.
pub fn on_one_line(text: Str) -> Text {
  claim not result.has('\n') and not result.has('\r')
  claim if not text.has('\n') and not text.has('\r') { result == text }

  text.replace("\r\n", " ").replace("\r", " ").replace("\n", " ")
}

// The name to keep, which is empty for no name, or none if it's too long.
pub fn from_typed(typed: Str) -> Text? {
  claim (result is none) == (length(on_one_line(typed)) > 24)
  claim if result is some(name) { name == unicode.trim(on_one_line(typed)) }
  claim if result is some(name) { not name.has('\n') and not name.has('\r') }

  line = on_one_line(typed)
  if length(line) > most_characters { none } else { Text(unicode.trim(line)) }
}

// So a name that's kept here will be accepted from a link.
pub proof fn a_kept_name_is_accepted_again(typed: Str) {
  claim if from_typed(typed) is some(name) { from_typed(name) == name }
}
