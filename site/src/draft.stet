// The manners that the player is writing.
import ./manners { Rule }
import ./rulebook { Rulebook }
import ./saved

pub var book = Rulebook(saved.last_draft)
pub live rules = @book.rules()

// Manners from a link, a best or a try are only borrowed. The player's own stay saved until an
// edit.
pub var is_borrowed = false

// A new manner changes nothing until it's filled in.
pub fn add() {
  @book.add(Rule { feeling: :anything, place: :anywhere, action: :stand_still })
  after_edit()
}

pub fn rewrite(id: Int, rule: Rule) {
  @book.rewrite(id, rule)
  after_edit()
}

pub fn remove(id: Int) {
  @book.remove(id)
  after_edit()
}

pub fn move(id: Int, to: Size) {
  @book.move(id, to)
  after_edit()
}

fn after_edit() {
  // The player's own manners aren't replaced until they're safe in the notebook.
  if @is_borrowed and not saved.put_draft_in_notebook() { return }
  @is_borrowed = false
  saved.keep_draft(@rules)
}

// Returns false if the editor already had these manners, and then nothing changes.
pub fn borrow(others: [Rule]) -> Bool {
  if others == @rules { return false }
  @book = Rulebook(others)
  @is_borrowed = others != saved.last_draft
  true
}

pub fn show_own() {
  @book = Rulebook(saved.last_draft)
  @is_borrowed = false
}

// An edit saves the whole list, so it has to start from the newest one.
task follow_other_tabs {
  restart on saved.last_draft

  if not @is_borrowed and @rules != saved.last_draft { show_own() }
}
