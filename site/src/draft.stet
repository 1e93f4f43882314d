// The manners that the player is writing.
import ./manners { Rule }
import ./rulebook { Rulebook }

pub var book = Rulebook(manners.starter)
pub live rules = @book.rules()

pub fn add() {
  @book.add(Rule { feeling: :anything, place: :anywhere, action: :stand_still })
}

pub fn rewrite(id: Int, rule: Rule) { @book.rewrite(id, rule) }
pub fn remove(id: Int) { @book.remove(id) }
pub fn move(id: Int, to: Size) { @book.move(id, to) }
