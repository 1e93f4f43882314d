// A storm and a list of manners as the end of a link, such as "1/turncoat/cozy-inside-make_room".
// The number of manners comes first, so that a link that's cut short can't pass for a shorter list.
import codec
import ./manners { Action, Feeling, Place, Rule }
import ./rulebook { most_rules }
import ./storms { Storm }
import ./try_name

part proofs/link

pub fn encode(storm: Storm, rules: [Rule]) -> Text {
  "{rules.size}/{storm.name}" + rules.map(rule => "/{encode_rule(rule)}").join("")
}

fn encode_rule(rule: Rule) -> Text { "{rule.feeling.name}-{rule.place.name}-{rule.action.name}" }

pub fn decode(text: Str) -> (Storm, List<Rule>)? {
  parts = text.split('/').list()
  first = try parts.first()

  // An older link begins with its storm, and has no number to check.
  if Storm.from_name(first) is not none { return decode_parts(parts) }
  (storm, rules) = try decode_parts(parts[1..])
  if first == "{rules.size}" { (storm, rules) } else { none }
}

fn decode_parts(parts: [Str]) -> (Storm, List<Rule>)? {
  claim (result is not none)
    == (1 <= parts.size <= 6
      and Storm.from_name(parts[0]) is not none
      and every at in 1..parts.size { decode_rule(parts[at]) is not none })
  claim if result is some((storm, rules)) {
    parts.size == rules.size + 1
      and parts[0] == storm.name
      and every at, rule in rules { decode_rule(parts[at + 1]) == rule }
  }

  storm = try Storm.from_name(try parts.first())
  var rules = List<Rule>()
  for part in parts[1..] { rules.push(try decode_rule(part)) }

  if rules.size > most_rules { none } else { (storm, rules) }
}

fn decode_rule(text: Str) -> Rule? {
  (feeling, some(rest)) = text.cut('-') else return none
  (place, some(action)) = rest.cut('-') else return none
  Rule {
    feeling: try Feeling.from_name(feeling),
    place: try Place.from_name(place),
    action: try Action.from_name(action),
  }
}

// A name goes in front, as in "named/Wm_Dqw/0/turncoat", so that no cut can lose just the name.
// It's in base64url, which has no slash, and nothing that a browser or a chat would escape.
pub fn encode_named(storm: Storm, rules: [Rule], name: Str) -> Text {
  if name.is_empty() { return encode(storm, rules) }
  "named/{codec.base64_url(name)}/{encode(storm, rules)}"
}

// The name is empty if the link has none.
pub fn decode_named(text: Str) -> (Storm, List<Rule>, Text)? {
  (first, after) = text.cut('/')
  if first != "named" {
    return decode(text).map(((storm, rules)) => (storm, rules, Text("")))
  }

  (written, some(rest)) = (try after).cut('/') else return none
  name = try decode_name(written)
  (storm, rules) = try decode(rest)

  // Without its number, the rest could have been cut.
  if rest == encode(storm, rules) { (storm, rules, name) } else { none }
}

fn decode_name(written: Str) -> Text? {
  bytes = try codec.from_base64_exact(written, codec.base64_url_safe)
  name = try bytes.utf8()
  if not name.is_empty() and try_name.from_typed(name) == name { Text(name) } else { none }
}

pub proof fn opens_as_it_was_shared(storm: Storm, rules: [Rule], text: Str) {
  require rules.size <= 5 and text == encode(storm, rules)
  claim decode(text) is some((chosen, listed)) and chosen == storm and listed == rules

  parts_of_a_link(storm, rules)
  parts_read_back(storm, rules, text.split('/').list()[1..])
}

pub proof fn is_refused_if_cut(storm: Storm, rules: [Rule], kept: Str, lost: Str) {
  require rules.size <= 5 and kept + lost == encode(storm, rules) and not lost.is_empty()
  claim decode(kept) is none

  parts_of_a_link(storm, rules)
  parts_before_a_cut(kept.bytes, lost.bytes)
  parts = kept.split('/').list()
  if rules.size > 0 and parts.size == rules.size + 2 {
    half_a_rule_is_refused(rules[rules.size - 1], parts[parts.size - 1], lost.bytes)
  }
}

// The older form is written out, since it has to stay as it is whatever becomes of `encode`.
pub proof fn an_older_link_still_opens(storm: Storm, rules: [Rule], text: Str) {
  require rules.size <= 5
    and text
      == storm.name
        + rules.map(rule => "/{rule.feeling.name}-{rule.place.name}-{rule.action.name}").join("")
  claim decode(text) is some((chosen, listed)) and chosen == storm and listed == rules

  parts_of_the_rules(storm.name.bytes, rules)
  parts_read_back(storm, rules, text.split('/').list())
}

// A link that opens is a whole one, or else an older one that lacks just its number.
pub proof fn nothing_else_opens(text: Str) {
  claim if decode(text) is some((storm, rules)) {
    rules.size <= 5
      and (text == encode(storm, rules) or "{rules.size}/{text}" == encode(storm, rules))
  }

  (storm, rules) = decode(text) else return
  parts = text.split('/').list()
  start = parts.size - rules.size
  prove every at, rule in rules { parts[start + at] == encode_rule(rule) }
  parts_of_a_link(storm, rules)
  if start == 2 {
    same_parts(text.bytes, encode(storm, rules).bytes)
  } else {
    parts_join("{rules.size}".bytes, '/', text.bytes)
    same_parts("{rules.size}/{text}".bytes, encode(storm, rules).bytes)
  }
}

// A name that the notebook would keep as it is. The empty one stands for no name.
spec fn is_name(name: Str) -> Bool { try_name.from_typed(name) == name }

pub proof fn opens_with_its_name(storm: Storm, rules: [Rule], name: Str, text: Str) {
  require rules.size <= 5 and is_name(name) and text == encode_named(storm, rules, name)
  claim decode_named(text) is some((chosen, listed, called))
    and chosen == storm
    and listed == rules
    and called == name

  opens_as_it_was_shared(storm, rules, encode(storm, rules))
  if name.is_empty() { return }
  a_name_reads_back(name)
  parts_of_a_named_link(codec.base64_url(name), encode(storm, rules), text)
}

pub proof fn is_refused_if_cut_with_a_name(
  storm: Storm,
  rules: [Rule],
  name: Str,
  kept: Str,
  lost: Str,
) {
  require rules.size <= 5
    and kept + lost == encode_named(storm, rules, name)
    and not lost.is_empty()
  claim decode_named(kept) is none

  if name.is_empty() {
    is_refused_if_cut(storm, rules, kept, lost)
    return
  }

  if kept.cut('/') is (_, some(after)) and after.cut('/') is (_, some(rest)) {
    a_cut_after_the_name(codec.base64_url(name), encode(storm, rules), kept, lost)
    is_refused_if_cut(storm, rules, rest, lost)
  }
}

// Links without a name are written and read just as they were before there were names.
pub proof fn no_name_changes_nothing(storm: Storm, rules: [Rule], text: Str) {
  claim encode_named(storm, rules, "") == encode(storm, rules)
  claim if decode(text) is some((chosen, listed)) {
    decode_named(text) is some((read_storm, read_rules, name))
      and read_storm == chosen
      and read_rules == listed
      and name.is_empty()
  }
}

pub proof fn nothing_else_opens_with_a_name(text: Str) {
  claim if decode_named(text) is some((storm, rules, name)) {
    if name.is_empty() {
      decode(text) is some((chosen, listed)) and chosen == storm and listed == rules
    } else {
      rules.size <= 5 and is_name(name) and text == encode_named(storm, rules, name)
    }
  }
}

pub proof fn no_link_puts_a_line_break_in_a_name(text: Str) {
  claim if decode_named(text) is some((_, _, name)) { not name.has('\n') and not name.has('\r') }
}
