// The proofs go by the parts of a link, which are what lies between its slashes.
part of link

proof fn a_rule_reads_back(rule: Rule) {
  claim decode_rule(encode_rule(rule)) == rule
  claim not encode_rule(rule).has('/')
}

// No action's name begins with another's.
proof fn half_a_rule_is_refused(rule: Rule, kept: Str, lost: [u8]) {
  require encode_rule(rule).bytes == kept.bytes + lost and lost.size > 0
  claim decode_rule(kept) is none
}

spec fn tail(rules: [Rule]) -> [u8] { rules.map(rule => "/{encode_rule(rule)}").join("").bytes }

proof fn parts_of_the_rules(head: [u8], rules: [Rule]) {
  claim (head + tail(rules)).parts('/')
    == head.parts('/') + rules.map(rule => encode_rule(rule).bytes)
  decreases rules.size

  if rules.is_empty() { return }
  (earlier, last) = (rules[..rules.size - 1], rules[rules.size - 1])
  parts_of_the_rules(head, earlier)
  a_rule_reads_back(last)
  prove tail(rules) == tail(earlier) + ['/'] + encode_rule(last).bytes
  parts_join(head + tail(earlier), '/', encode_rule(last).bytes)
}

// The parts that come before the number.
spec fn front_parts(shared: Link) -> [[u8]] {
  if shared.name.is_empty() { [] } else { ["named".bytes, codec.base64_url(shared.name).bytes] }
}

proof fn parts_of_a_link(shared: Link) {
  require shared.rules.size <= 5
  claim encode(shared).bytes.parts('/')
    == front_parts(shared)
      + ["{shared.rules.size}".bytes, shared.storm.name.bytes]
      + shared.rules.map(rule => encode_rule(rule).bytes)

  front = if shared.name.is_empty() { "" } else { "named/{codec.base64_url(shared.name)}/" }
  parts_of_the_rules("{front}{shared.rules.size}/{shared.storm.name}".bytes, shared.rules)
}

proof fn parts_read_back(shared: Link, parts: [Str]) {
  require shared.rules.size <= 5 and parts.size == shared.rules.size + 1
  require parts[0] == shared.storm.name
  require every at, rule in shared.rules { parts[at + 1] == encode_rule(rule) }
  claim decode_from_storm(parts, shared.name) == shared

  prove every at in 1..parts.size { decode_rule(parts[at]) == shared.rules[at - 1] } by {
    a_rule_reads_back(shared.rules[at - 1])
  }
}

// A cut either loses a whole part or shortens the last one.
proof fn parts_before_a_cut(kept: [u8], lost: [u8]) {
  spec short = kept.parts('/')
  spec long = (kept + lost).parts('/')
  claim 1 <= short.size <= long.size
  claim short[..short.size - 1] == long[..short.size - 1]
  claim if short.size == long.size { long[long.size - 1] == short[short.size - 1] + lost }
}

proof fn same_parts(a: [u8], b: [u8]) {
  require a.parts('/') == b.parts('/')
  claim a == b

  parts_rejoin(a, a.parts('/'), ['/'])
  parts_rejoin(b, b.parts('/'), ['/'])
}
