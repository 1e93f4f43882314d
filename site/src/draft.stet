// The manners that are in the editor, which are the player's own or borrowed ones.
import ./manners { Rule }
import ./rulebook { Rulebook }
import ./saved

pub var rulebook = Rulebook(saved.own_manners)
pub live rules = @rulebook.rules()

// Manners from a link, a best or a try are only borrowed. The player's own stay saved until an
// edit.
pub var is_borrowed = false

// A new manner changes nothing until it's filled in.
pub fn add() {
  @rulebook.add(Rule { feeling: :anything, place: :anywhere, action: :stand_still })
  after_edit()
}

pub fn rewrite(id: Int, rule: Rule) {
  @rulebook.rewrite(id, rule)
  after_edit()
}

pub fn remove(id: Int) {
  @rulebook.remove(id)
  after_edit()
}

pub fn move(id: Int, to: Size) {
  @rulebook.move(id, to)
  after_edit()
}

fn after_edit() {
  // The player's own manners aren't replaced until they're safe in the notebook.
  if @is_borrowed and not saved.put_own_manners_in_notebook() { return }
  @is_borrowed = false
  saved.keep_own_manners(@rules)
}

// Returns false if the editor already had these manners, and then nothing changes.
pub fn borrow(others: [Rule]) -> Bool {
  if others == @rules { return false }
  @rulebook = Rulebook(others)
  @is_borrowed = others != saved.own_manners
  true
}

pub fn show_own() {
  @rulebook = Rulebook(saved.own_manners)
  @is_borrowed = false
}

// An edit saves the whole list, so it has to start from the newest one.
task follow_other_tabs {
  restart on saved.own_manners

  if not @is_borrowed and @rules != saved.own_manners { show_own() }
}
