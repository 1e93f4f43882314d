// The list of manners as the player edits it.
import ./manners { Rule }

pub const most_rules = 5

// A line keeps its id as it's edited and moved, so that it keeps the focus too.
pub data Line { key id: Int, rule: Rule }

pub type Rulebook { pub readonly lines: List<Line>, next_id: Int }
  claim @lines.size <= most_rules
  // No two lines share an id, so an edit can't land on the wrong one.
  claim every line in @lines { line.id < @next_id }
  claim every a, first in @lines {
    every b, second in @lines { a == b or first.id != second.id }
  }

pub fn Rulebook.new(rules: [Rule]) -> Rulebook {
  // Manners from a link or a saved best are all kept, in their order.
  claim if rules.size <= 5 { result.rules() == rules }

  var rulebook = Rulebook { lines: [], next_id: 0 }
  for rule in rules { rulebook.add(rule) }

  rulebook
}

pub fn Rulebook.rules(self) -> List<Rule> { @lines.map(line => line.rule) }
pub fn Rulebook.is_full(self) -> Bool { @lines.size == most_rules }
pub fn Rulebook.position(self, id: Int) -> Size? { @lines.find_where(line => line.id == id) }

pub fn Rulebook.add(edit self, rule: Rule) {
  claim @rules()
    == if old @lines.size < 5 { (old self).rules() + [rule] } else { (old self).rules() }

  if @is_full() { return }
  @lines.push(Line { id: @next_id, rule })
  @next_id += 1
}

pub fn Rulebook.rewrite(edit self, id: Int, rule: Rule) {
  claim @lines == (old @lines).map(line => if line.id == id { Line { id, rule } } else { line })

  if @position(id) is some(at) { @lines[at].rule = rule }
}

pub fn Rulebook.remove(edit self, id: Int) {
  claim @lines == (old @lines).filter(line => line.id != id)

  @lines.retain(line => line.id != id)
}

pub fn Rulebook.move(edit self, id: Int, to: Size) {
  claim is_permutation(@lines, old @lines)
  claim if (old self).position(id) is not none { @lines[to].id == id }

  from = @position(id) else return
  line = @lines.remove(from)
  @lines.insert(to, line)
}
