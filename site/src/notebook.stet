// The lists of manners that the player has tried, and what each has scored.
import fields
import json { Json }
import ./manners { Rule }
import ./scores { Bests, Outcome }
import ./storms { Storm }
import ./try_name

part proofs/notebook

pub const most_tries = 30
pub const most_pins = 20

// There's a score or a blank for each storm, in the order of the storms. An empty name is no name.
pub data Try {
  key number: Int,
  rules: List<Rule>,
  scores: [Int?; 4],
  is_pinned: Bool,
  name: Text = "",
}

pub Try is Json
pub Try is fields.Fields

pub fn Try.score(self, storm: Storm) -> Int? { @scores[Int(storm)] }

pub fn Try.worst(self) -> Int? {
  claim (result is none) == any score in @scores { score is none }
  claim if result is some(worst) {
    @scores.has(worst) and every score in @scores { score is some(other) and worst <= other }
  }

  if @scores.has(none) { none } else { @scores.filter_map(score => score).min() }
}

fn Try.must_stay(self, bests: Bests) -> Bool {
  @is_pinned or Storm.all.any(storm => bests.best(storm) is some(best) and best.rules == @rules)
}

spec fn holds_a_best(one: Try, bests: Bests) -> Bool {
  any storm: Storm { bests.best(storm) is some(best) and best.rules == one.rules }
}

// Whether a try is still there, with its number, its manners, its pin and its name.
spec fn is_kept(one: Try, tries: [Try]) -> Bool {
  any now in tries {
    now.number == one.number
      and now.rules == one.rules
      and now.is_pinned == one.is_pinned
      and now.name == one.name
  }
}

// Whether each try has the name that its manners had before, and a new one has none.
spec fn names_stay(before: [Try], after: [Try]) -> Bool {
  every now in after {
    (now.name.is_empty() or any one in before { one.rules == now.rules })
      and every one in before { one.rules != now.rules or one.name == now.name }
  }
}

spec fn has_score(tries: [Try], rules: [Rule], storm: Storm, score: Int) -> Bool {
  any one in tries { one.rules == rules and one.score(storm) == score }
}

spec fn is_within(tries: [Try], bests: Bests) -> Bool {
  every one in tries {
    every storm: Storm {
      if one.score(storm) is some(score) { bests.best(storm) is some(best) and score <= best.score }
    }
  }
}

// The first try is the one that was last run or put here longest ago.
pub type Notebook { pub readonly tries: List<Try>, next_number: Int }
  claim @tries.size <= 30
  claim @tries.count(one => one.is_pinned) <= 20
  claim @next_number >= 1 and every one in @tries { 1 <= one.number < @next_number }
  // No manners are listed twice, and no two tries share a number.
  // allow(slow-guard): there are at most 30 tries.
  claim every a, first in @tries {
    every b, second in @tries {
      a == b or (first.rules != second.rules and first.number != second.number)
    }
  }

pub Notebook is Json

pub fn Notebook.new() -> Notebook { Notebook { tries: [], next_number: 1 } }

// Reads a saved notebook. An earlier page may have let a link put line breaks in its names.
pub fn Notebook.from_saved(text: Str) -> Notebook? {
  spec as_saved = json.try_decode<Notebook>(text)
  claim (result is none) == (as_saved is none)
  claim if result is some(notebook) and as_saved is some(before) {
    notebook.next_number == before.next_number
      and notebook.tries.size == before.tries.size
      and every at, one in before.tries {
        notebook.tries[at] == Try { ..one, name: try_name.on_one_line(one.name) }
      }
  }

  notebook = try json.try_decode<Notebook>(text)
  tries = notebook.tries.map(one => Try { ..one, name: try_name.on_one_line(one.name) })
  Notebook { ..notebook, tries }
}

pub fn Notebook.find(self, rules: [Rule]) -> Try? { @tries.first_where(one => one.rules == rules) }

pub fn Notebook.highest(self, storm: Storm) -> Int? {
  claim if result is some(top) {
    any one in @tries { one.score(storm) == top }
  }

  claim every one in @tries {
    if one.score(storm) is some(score) { result is some(top) and score <= top }
  }

  @tries.filter_map(one => one.score(storm)).max()
}

pub type Order = number | storm(Storm) | worst

fn Try.figure(self, order: Order) -> Int? {
  match order {
    :number => @number
    :storm(storm) => @score(storm)
    :worst => @worst()
  }
}

// The highest comes first and blanks come last. A tie goes to the highest number.
spec fn may_precede(first: Try, second: Try, order: Order) -> Bool {
  (above, below) = match order {
    :number => (some(first.number), some(second.number))
    :storm(storm) => (first.score(storm), second.score(storm))
    :worst => (first.worst(), second.worst())
  }

  if above == below { return first.number >= second.number }
  above is some(high) and (below is none or (below is some(low) and high > low))
}

pub fn Notebook.in_order(self, order: Order) -> List<Try> {
  claim is_permutation(result, @tries)
  claim every at in 1..result.size { may_precede(result[at - 1], result[at], order) }

  @tries
    .sorted_by(one => (one.figure(order) is not none, one.figure(order) else 0, one.number))
    .reversed()
}

// A storm whose highest score here is above its best, and the manners that have that score.
pub fn Notebook.above_its_best(self, bests: Bests) -> (Storm, List<Rule>)? {
  claim (result is none) == is_within(@tries, bests)

  for storm in Storm.all {
    top = @highest(storm) else continue
    if bests.best(storm) is some(best) and best.score >= top { continue }
    holder = @tries.first_where(one => one.score(storm) == top) else panic("a try has that score")
    return (storm, holder.rules)
  }

  none
}

// Makes these manners the latest try, and adds them with four blanks if they're new.
pub fn Notebook.put(edit self, rules: [Rule], bests: Bests) {
  spec is_new = every one in old @tries { one.rules != rules }
  claim @tries.last() is some(latest) and latest.rules == rules
  claim @next_number == old @next_number + (if is_new { 1 } else { 0 })
  claim every one in @tries {
    (old @tries).has(one)
      or (is_new
        and one.rules == rules
        and one.number == old @next_number
        and not one.is_pinned
        and one.name.is_empty()
        and every score in one.scores { score is none })
  }

  // A try only goes to make room, and then it's the oldest that's neither pinned nor a best.
  claim every at, one in old @tries {
    @tries.has(one)
      or (is_new
        and (old @tries).size == 30
        and not one.is_pinned
        and not holds_a_best(one, bests)
        and every older in (old @tries)[..at] { older.is_pinned or holds_a_best(older, bests) })
  }

  if @tries.find_where(one => one.rules == rules) is some(at) {
    known = @tries.remove(at)
    @tries.push(known)
    return
  }

  if @tries.size == most_tries {
    oldest = @tries.find_where(one => not one.must_stay(bests))
      else panic("20 pins and 4 bests leave 6 tries that can go")
    _ = @tries.remove(oldest)
  }

  @tries.push(Try { number: @next_number, rules, scores: [none; 4], is_pinned: false, name: "" })
  @next_number += 1
}

pub fn Notebook.write_down(edit self, outcome: Outcome, bests: Bests) {
  claim has_score(@tries, outcome.rules, outcome.storm, outcome.score)
  claim names_stay(old @tries, @tries)
  claim every one in old @tries {
    if one.is_pinned or holds_a_best(one, bests) { is_kept(one, @tries) }
  }

  // A try that stays keeps its scores in the other storms, and other tries keep all of theirs.
  claim every one in old @tries {
    every now in @tries {
      every storm: Storm {
        if now.rules == one.rules and (one.rules != outcome.rules or storm != outcome.storm) {
          now.score(storm) == one.score(storm)
        }
      }
    }
  }

  claim if is_within(old @tries, bests)
      and bests.best(outcome.storm) is some(best)
      and outcome.score <= best.score {
    is_within(@tries, bests)
  }

  // No score lands on other manners or in another storm.
  claim every one in @tries {
    every storm: Storm {
      if one.score(storm) is some(score) {
        (one.rules == outcome.rules and storm == outcome.storm and score == outcome.score)
          or has_score(old @tries, one.rules, storm, score)
      }
    }
  }

  @put(outcome.rules, bests)
  @tries[@tries.size - 1].scores[Int(outcome.storm)] = outcome.score
}

// Adds each best that's missing, such as one that was saved before there was a notebook.
pub fn Notebook.with_bests(self, bests: Bests) -> Notebook {
  claim names_stay(@tries, result.tries)
  claim every storm: Storm {
    if bests.best(storm) is some(best) {
      any one in result.tries { one.rules == best.rules }
    }
  }

  claim every one in @tries {
    if one.is_pinned or holds_a_best(one, bests) { is_kept(one, result.tries) }
  }

  claim every one in result.tries {
    every storm: Storm {
      if one.score(storm) is some(score) {
        bests.best(storm) == Outcome { storm, score, rules: one.rules }
          or has_score(@tries, one.rules, storm, score)
      }
    }
  }

  var notebook = copy self
  for done, storm in Storm.all {
    invariant every earlier in Storm.all[..done] {
      if bests.best(earlier) is some(best) {
        any one in notebook.tries { one.rules == best.rules }
      }
    }

    best = bests.best(storm) else continue
    if notebook.find(best.rules)?.score(storm) is none { notebook.write_down(best, bests) }
  }

  notebook
}

pub fn Notebook.can_pin_more(self) -> Bool { @tries.count(one => one.is_pinned) < most_pins }

// Returns false if the pin is refused, because there are too many.
pub fn Notebook.set_pinned(edit self, number: Int, is_pinned: Bool) -> Bool {
  claim result
    == not (is_pinned
      and (old @tries).count(one => one.is_pinned) == 20
      and any one in old @tries { one.number == number and not one.is_pinned })
  claim @tries.size == (old @tries).size and @next_number == old @next_number
  claim every at, one in old @tries {
    @tries[at] == if result and one.number == number { Try { ..one, is_pinned } } else { one }
  }

  at = @tries.find_where(one => one.number == number) else return true
  if @tries[at].is_pinned == is_pinned { return true }
  if is_pinned and not @can_pin_more() { return false }
  @tries[at].is_pinned = is_pinned
  true
}

pub type Naming = named | too_long | gone

// It goes by the manners, since a notebook that starts again gives its numbers to other tries.
pub fn Notebook.set_name(edit self, rules: [Rule], typed: Str) -> Naming {
  spec name = try_name.from_typed(typed)
  claim (result is :gone) == every one in old @tries { one.rules != rules }
  claim result is :gone or (result is :too_long) == (name is none)
  claim @tries.size == (old @tries).size and @next_number == old @next_number

  // Nothing else changes, and no try moves in the line.
  claim every at, one in old @tries {
    @tries[at]
      == if one.rules == rules and name is some(given) { Try { ..one, name: given } } else { one }
  }

  at = @tries.find_where(one => one.rules == rules) else return :gone
  @tries[at].name = try_name.from_typed(typed) else return :too_long
  :named
}

// A name from a link only goes to a try that has none.
pub fn Notebook.offer_name(edit self, rules: [Rule], name: Str) {
  claim @tries.size == (old @tries).size and @next_number == old @next_number
  claim every at, one in old @tries {
    @tries[at]
      == if one.rules == rules
          and one.name.is_empty()
          and try_name.from_typed(name) is some(given) {
            Try { ..one, name: given }
          } else {
            one
          }
  }

  // No link can cost the player a name that they have.
  claim every one in old @tries { one.name.is_empty() or @tries.has(one) }

  if @find(rules) is some(one) and one.name.is_empty() { _ = @set_name(rules, name) }
}

// The pins and the bests can never fill the notebook, so there's always a try that can go.
pub proof fn there_is_always_room(notebook: Notebook, bests: Bests) {
  claim notebook.tries.count(one => one.must_stay(bests)) <= 24

  count_those_that_stay(notebook.tries, bests)
  prove every storm: Storm { holders(notebook.tries, bests, storm) <= 1 } by {
    one_holder(notebook, bests, storm)
  }
}
