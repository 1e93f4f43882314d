// What follows the # in a shared link, such as "named/Wm_Dqw/1/turncoat/cozy-inside-make_room". Any
// name comes first and then the number of manners, so that a link that's cut short can't pass for
// one with no name or a shorter list.
import codec
import ./manners { Action, Feeling, Place, Rule }
import ./rulebook { most_rules }
import ./storms { Storm }
import ./try_name

part proofs/link

// An empty name is no name.
pub data Link { storm: Storm, rules: List<Rule>, name: Text = "" }

pub fn encode(shared: Link) -> Text {
  // Base64url has no slash, and nothing that a browser or a chat would escape.
  front = if shared.name.is_empty() { "" } else { "named/{codec.base64_url(shared.name)}/" }
  "{front}{shared.rules.size}/{shared.storm.name}"
    + shared.rules.map(rule => "/{encode_rule(rule)}").join("")
}

fn encode_rule(rule: Rule) -> Text { "{rule.feeling.name}-{rule.place.name}-{rule.action.name}" }

pub fn decode(text: Str) -> Link? {
  parts = text.split('/').list()
  first = try parts.first()

  // An older link begins with its storm, and has no number to check.
  if Storm.from_name(first) is not none { return decode_from_storm(parts, "") }
  if first != "named" { return decode_from_number(parts, "") }
  name = try decode_name(try parts.get(1))
  decode_from_number(parts[2..], name)
}

fn decode_name(written: Str) -> Text? {
  bytes = try codec.from_base64_exact(written, codec.base64_url_safe)
  name = try bytes.utf8()
  if not name.is_empty() and try_name.from_typed(name) == name { Text(name) } else { none }
}

fn decode_from_number(parts: [Str], name: Str) -> Link? {
  number = try parts.first()
  shared = try decode_from_storm(parts[1..], name)
  if number == "{shared.rules.size}" { shared } else { none }
}

fn decode_from_storm(parts: [Str], name: Str) -> Link? {
  claim (result is not none)
    == (1 <= parts.size <= 6
      and Storm.from_name(parts[0]) is not none
      and every at in 1..parts.size { decode_rule(parts[at]) is not none })
  claim if result is some(shared) {
    parts.size == shared.rules.size + 1
      and parts[0] == shared.storm.name
      and shared.name == name
      and every at, rule in shared.rules { decode_rule(parts[at + 1]) == rule }
  }

  storm = try Storm.from_name(try parts.first())
  var rules = List<Rule>()
  for part in parts[1..] { rules.push(try decode_rule(part)) }

  if rules.size > most_rules { none } else { Link { storm, rules, name } }
}

fn decode_rule(text: Str) -> Rule? {
  (feeling, some(rest)) = text.cut('-') else return none
  (place, some(action)) = rest.cut('-') else return none
  Rule {
    feeling: try Feeling.from_name(feeling),
    place: try Place.from_name(place),
    action: try Action.from_name(action),
  }
}

// The editor could hold its manners, and the notebook would keep any name just as it is.
spec fn can_be_shared(shared: Link) -> Bool {
  shared.rules.size <= 5
    and (shared.name.is_empty() or try_name.from_typed(shared.name) == shared.name)
}

pub proof fn opens_as_it_was_shared(shared: Link, text: Str) {
  require can_be_shared(shared) and text == encode(shared)
  claim decode(text) == shared

  parts_of_a_link(shared)
  parts_read_back(shared, text.split('/').list()[front_parts(shared).size + 1..])
}

pub proof fn is_refused_if_cut(shared: Link, kept: Str, lost: Str) {
  require shared.rules.size <= 5 and kept + lost == encode(shared) and not lost.is_empty()
  claim decode(kept) is none

  parts_of_a_link(shared)
  parts_before_a_cut(kept.bytes, lost.bytes)
  (parts, rules) = (kept.split('/').list(), shared.rules)
  if rules.size > 0 and parts.size == front_parts(shared).size + rules.size + 2 {
    half_a_rule_is_refused(rules[rules.size - 1], parts[parts.size - 1], lost.bytes)
  }
}

// The first links had no number, and the next had no name. Their form is written out, since it has
// to stay as it is whatever becomes of `encode`.
pub proof fn older_links_still_open(shared: Link, text: Str) {
  require shared.rules.size <= 5 and shared.name.is_empty()
  require text
    == shared.storm.name
      + shared.rules
        .map(rule => "/{rule.feeling.name}-{rule.place.name}-{rule.action.name}")
        .join("")
  claim decode(text) == shared

  // With its number, it's just what's shared today, and so it opens too.
  claim "{shared.rules.size}/{text}" == encode(shared)

  parts_of_the_rules(shared.storm.name.bytes, shared.rules)
  parts_read_back(shared, text.split('/').list())
}

// A link that opens is a whole one, or else an older one that lacks just its number.
pub proof fn nothing_else_opens(text: Str) {
  claim if decode(text) is some(shared) {
    can_be_shared(shared)
      and (text == encode(shared)
        or (shared.name.is_empty() and "{shared.rules.size}/{text}" == encode(shared)))
  }

  shared = decode(text) else return
  parts = text.split('/').list()
  start = parts.size - shared.rules.size
  prove every at, rule in shared.rules { parts[start + at] == encode_rule(rule) }
  parts_of_a_link(shared)
  if start == 1 {
    parts_join("{shared.rules.size}".bytes, '/', text.bytes)
    same_parts("{shared.rules.size}/{text}".bytes, encode(shared).bytes)
  } else {
    same_parts(text.bytes, encode(shared).bytes)
  }
}
