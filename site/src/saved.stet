// What the browser keeps between visits.
import storage
import tab
import ./manners { Rule }
import ./night { Night }
import ./notebook { Naming, Notebook }
import ./scores { Bests, Outcome }

// Players' saves are under these keys, so they stay as they are.
live own_manners_slot = storage.slot("huddle.draft", manners.starter)
live bests_slot = storage.slot("huddle.records", Bests {})
live notebook_slot = storage.slot("huddle.notebook", Notebook(), from_text: Notebook.from_saved)

// The manners as the player last edited them. The editor may be showing borrowed ones.
pub live own_manners = @own_manners_slot.value
pub live bests = @bests_slot.value
pub live notebook = @notebook_slot.value.with_bests(@bests)

pub fn keep_own_manners(rules: List<Rule>) { @own_manners_slot.set(rules) }

pub fn write_down(outcomes: List<Outcome>) {
  change_notebook(for_the_bests: outcomes, (it, held) => {
    for outcome in outcomes { it.write_down(outcome, held) }
  })
}

// Returns false if the notebook couldn't be saved.
pub fn put_own_manners_in_notebook() -> Bool {
  own = @own_manners
  change_notebook((it, held) => it.put(own, held))
  not @notebook_slot.has_failed
}

// Returns false if there are too many pins.
pub fn set_pinned(number: Int, is_pinned: Bool) -> Bool {
  change_notebook((it, _) => it.set_pinned(number, is_pinned))
}

pub fn set_name(rules: List<Rule>, typed: Text) -> Naming {
  change_notebook((it, _) => it.set_name(rules, typed))
}

pub fn offer_name(rules: List<Rule>, name: Text) {
  change_notebook((it, _) => it.offer_name(rules, name))
}

// Every change to the notebook comes through here, and so starts from the newest saves. New scores
// are offered to the bests first, so that no tab sees a score that's above its best.
fn change_notebook<R: Owned>(
  for_the_bests: List<Outcome> = [],
  make_change: pure fn(edit Notebook, Bests) -> R,
) -> R {
  bring_up_to_date()
  if not for_the_bests.is_empty() {
    @bests_slot.change(it => {
      for outcome in for_the_bests { it.offer(outcome) }
    })
  }

  held = @bests
  @notebook_slot.change(it => make_change(edit it, held))
}

// Reads the newest saves, and saves the try of any best that had none. This isn't done on hearing
// of another tab's best, since that tab is about to save the try itself.
fn bring_up_to_date() {
  @bests_slot.read_again()
  @notebook_slot.read_again()
  held = @bests
  if @notebook != @notebook_slot.value { @notebook_slot.change(it => it = it.with_bests(held)) }
}

// A hidden tab may be put to sleep, and then doesn't hear what the others save.
task catch_up {
  run while tab.visible

  @own_manners_slot.read_again()
  bring_up_to_date()
}

live unbacked = @notebook.above_its_best(@bests)

// A score is only above its best if a save was lost or damaged, and then either may be wrong. So
// that night is run again, which mends both. The player hasn't taken it to dawn, so it doesn't go
// through dawn.stet, where it could give a link's name.
task mend_bests {
  restart on @unbacked

  if @unbacked is none { return }
  bring_up_to_date()
  if @unbacked is some((storm, rules)) { write_down([Outcome.of(Night(storm, rules))]) }
}
