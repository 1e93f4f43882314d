// What follows when the player takes a night to dawn, by watching it or by trying all four storms.
import ./link { Link }
import ./saved
import ./scores { Outcome }

// The last link that opened, while its name waits for its manners to reach dawn. It isn't saved, so
// it belongs to this tab, and a reload forgets it.
var waiting: Link? = none

pub fn hold_name(shared: Link) {
  @waiting = if shared.name.is_empty() { none } else { shared }
}

// Saves the scores, and gives the waiting name if these are its manners.
pub fn arrive(outcomes: List<Outcome>) {
  saved.write_down(outcomes)
  if @waiting is some(shared) and outcomes.any(outcome => outcome.rules == shared.rules) {
    saved.offer_name(shared.rules, shared.name)
    @waiting = none
  }
}
