// A storm and a list of manners as the end of a link, such as "turncoat/cozy-inside-make_room".
import ./manners { Action, Feeling, Place, Rule }
import ./rulebook { most_rules }
import ./storms { Storm }

pub fn encode(storm: Storm, rules: [Rule]) -> Text {
  storm.name
    + rules.map(rule => "/{rule.feeling.name}-{rule.place.name}-{rule.action.name}").join("")
}

pub fn decode(text: Str) -> (Storm, List<Rule>)? {
  parts = text.split('/').list()
  storm = try Storm.from_name(try parts.first())
  var rules = List<Rule>()
  for part in parts[1..] { rules.push(try decode_rule(part)) }

  if rules.size > most_rules { none } else { (storm, rules) }
}

fn decode_rule(text: Str) -> Rule? {
  words = text.split('-').list()
  [feeling, place, action] = words else return none
  Rule {
    feeling: try Feeling.from_name(feeling),
    place: try Place.from_name(place),
    action: try Action.from_name(action),
  }
}

test "a link reads back, unless it has too many manners" (storm: Storm, rules: List<Rule>) {
  decoded = decode(encode(storm, rules))
  if rules.size <= 5 { expect decoded == some((storm, rules)) } else { expect decoded is none }
}

expect decode(each("", "drizzle", "turncoat/cozy-inside", "turncoat/cozy-inside-dance")) is none

pub proof fn is_refused_if_cut(storm: Storm, rules: [Rule], kept: Str, lost: Str) {
  require rules.size <= 5 and kept + lost == encode(storm, rules) and not lost.is_empty()
  claim decode(kept) is none
}
