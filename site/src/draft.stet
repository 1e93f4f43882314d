// The manners that the player is writing.
import widgets/toasts
import ./manners { Rule }
import ./rulebook { Rulebook }
import ./saved

pub var book = Rulebook(saved.last_draft)
pub live rules = @book.rules()

// A new manner changes nothing until it's filled in.
pub fn add() {
  @book.add(Rule { feeling: :anything, place: :anywhere, action: :stand_still })
  after_edit()
}

pub fn rewrite(id: Int, rule: Rule) {
  @book.rewrite(id, rule)
  after_edit()
}

pub fn remove(id: Int) {
  @book.remove(id)
  after_edit()
}

pub fn move(id: Int, to: Size) {
  @book.move(id, to)
  after_edit()
}

// Any offer to undo is withdrawn, since taking it would now lose this edit too.
fn after_edit() {
  adopt.stop()
  saved.keep_draft(@rules)
}

// Replaces the whole list, and offers to put the old one back.
pub action adopt(others: List<Rule>, notice: Text) {
  restart if running

  before = copy @rules
  if others == before { return }
  start_from(others)
  if await toasts.show_with_button(notice, "Undo") { start_from(before) }
}

fn start_from(others: [Rule]) {
  @book = Rulebook(others)
  saved.keep_draft(@rules)
}
