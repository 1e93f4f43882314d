// The lists of manners that the player has tried, and what each has scored.
import fields
import json { Json }
import ./manners { Rule }
import ./records { Best, Records }
import ./storms { Storm }

pub const most_tries = 30
pub const most_pins = 20

// There's a score or a blank for each storm, in the order of the storms.
pub data Try { key number: Int, rules: List<Rule>, scores: [Int?; 4], is_pinned: Bool }
pub Try is Json
pub Try is fields.Fields

pub fn Try.score(self, storm: Storm) -> Int? { @scores[Int(storm)] }

pub fn Try.worst(self) -> Int? {
  if @scores.has(none) { none } else { @scores.filter_map(score => score).min() }
}

fn Try.must_stay(self, bests: Records) -> Bool {
  @is_pinned or Storm.all.any(storm => bests.best(storm) is some(best) and best.rules == @rules)
}

// The first try is the one that was last run or put here longest ago.
pub type Notebook { pub readonly tries: List<Try>, next_number: Int }
  claim @tries.size <= 30
  claim @tries.count(one => one.is_pinned) <= 20
  claim @next_number >= 1 and every one in @tries { 1 <= one.number < @next_number }
  // No manners are listed twice, and no two tries share a number.
  // allow(slow-guard): there are at most 30 tries.
  claim every a, first in @tries {
    every b, second in @tries {
      a == b or (first.rules != second.rules and first.number != second.number)
    }
  }

pub Notebook is Json

pub fn Notebook.new() -> Notebook { Notebook { tries: [], next_number: 1 } }

pub fn Notebook.find(self, rules: [Rule]) -> Try? { @tries.first_where(one => one.rules == rules) }

pub fn Notebook.highest(self, storm: Storm) -> Int? {
  @tries.filter_map(one => one.score(storm)).max()
}

pub type Order = number | storm(Storm) | worst

fn Try.figure(self, order: Order) -> Int? {
  match order {
    :number => @number
    :storm(storm) => @score(storm)
    :worst => @worst()
  }
}

// The highest comes first and blanks come last. A tie goes to the highest number.
pub fn Notebook.in_order(self, order: Order) -> List<Try> {
  @tries
    .sorted_by(one => (one.figure(order) is not none, one.figure(order) else 0, one.number))
    .reversed()
}

// A storm whose highest score here is above its best, and the manners that have that score.
pub fn Notebook.above_its_best(self, bests: Records) -> (Storm, List<Rule>)? {
  for storm in Storm.all {
    top = @highest(storm) else continue
    if bests.best(storm) is some(best) and best.score >= top { continue }
    holder = @tries.first_where(one => one.score(storm) == top) else panic("a try has that score")
    return (storm, holder.rules)
  }

  none
}

// Makes these manners the latest try, and adds them with four blanks if they're new.
pub fn Notebook.put(edit self, rules: [Rule], bests: Records) {
  if @tries.find_where(one => one.rules == rules) is some(at) {
    known = @tries.remove(at)
    @tries.push(known)
    return
  }

  if @tries.size == most_tries {
    oldest = @tries.find_where(one => not one.must_stay(bests))
      else panic("20 pins and 4 bests leave 6 tries that can go")
    _ = @tries.remove(oldest)
  }

  @tries.push(Try { number: @next_number, rules, scores: [none; 4], is_pinned: false })
  @next_number += 1
}

pub fn Notebook.record(edit self, attempt: Best, bests: Records) {
  @put(attempt.rules, bests)
  @tries[@tries.size - 1].scores[Int(attempt.storm)] = attempt.score
}

// Adds each best that's missing, such as one that was saved before there was a notebook.
pub fn Notebook.with_bests(self, bests: Records) -> Notebook {
  var book = copy self
  for storm in Storm.all {
    best = bests.best(storm) else continue
    if book.find(best.rules)?.score(storm) is none { book.record(best, bests) }
  }

  book
}

pub fn Notebook.can_pin_more(self) -> Bool { @tries.count(one => one.is_pinned) < most_pins }

// Returns false if the pin is refused, because there are too many.
pub fn Notebook.set_pinned(edit self, number: Int, is_pinned: Bool) -> Bool {
  at = @tries.find_where(one => one.number == number) else return true
  if @tries[at].is_pinned == is_pinned { return true }
  if is_pinned and not @can_pin_more() { return false }
  @tries[at].is_pinned = is_pinned
  true
}
