import json
import random
import ./helpers { nth_list }

fn numbers(notebook: Notebook) -> List<Int> { notebook.tries.map(one => one.number).sorted() }

fn run(edit notebook: Notebook, edit bests: Bests, list: Int, storm: Storm, score: Int) {
  outcome = Outcome { storm, score, rules: nth_list(list) }
  bests.offer(outcome)
  notebook.write_down(outcome, bests)
}

test "the same manners are the same try, but not in another order, and no manners are a try too" {
  var notebook = Notebook()
  lists: List<List<Rule>> = [manners.starter, manners.starter.reversed(), [], manners.starter, []]
  for rules in lists { notebook.put(rules, Bests {}) }

  expect numbers(notebook) == [1, 2, 3]
  expect lists.map(rules => notebook.find(rules)?.number) == [1, 2, 3, 1, 3]
}

test "a full notebook drops the oldest try that isn't pinned or a best, and reuses no number" {
  var notebook = Notebook(), bests = Bests {}
  for list in 1..=30 {
    for storm in Storm.all {
      run(edit notebook, edit bests, list, storm, if list == 2 { 9 } else { 1 })
    }
  }

  expect notebook.set_pinned(1, true)
  run(edit notebook, edit bests, 3, :carousel, 1)
  run(edit notebook, edit bests, 31, :carousel, 1)
  expect numbers(notebook) == [1, 2, 3] + List.filled_by(27, at => at + 5)
  run(edit notebook, edit bests, 4, :carousel, 1)
  expect numbers(notebook) == [1, 2, 3] + List.filled_by(27, at => at + 6)
  expect notebook.find(nth_list(4))
    == Try { number: 32, rules: nth_list(4), scores: [none, none, 1, none], is_pinned: false }
}

test "there's still room with 20 pins and four bests, and a pin beyond 20 is refused" {
  var notebook = Notebook(), bests = Bests {}
  for list in 1..=100 {
    run(edit notebook, edit bests, list, Storm.all[list % 4], if 21 <= list <= 24 { 9 } else { 1 })
    expect notebook.set_pinned(list, true) == (list <= 20)
  }

  expect numbers(notebook) == List.filled_by(24, at => at + 1) + [95, 96, 97, 98, 99, 100]
  expect notebook.set_pinned(20, true)
    and notebook.set_pinned(1, false)
    and notebook.set_pinned(100, true)
}

test "bests are taken in by the order of the storms, and only once" {
  var notebook = Notebook(), bests = Bests {}
  bests.offer(Outcome { storm: :carousel, score: 63, rules: nth_list(2) })
  bests.offer(Outcome { storm: :first_snow, score: 57, rules: nth_list(1) })
  bests.offer(Outcome { storm: :turncoat, score: 73, rules: nth_list(2) })
  notebook = notebook.with_bests(bests)
  expect notebook.tries.map(one => (one.number, one.rules)) == [(1, nth_list(1)), (2, nth_list(2))]
  expect notebook.tries.map(one => one.scores) == [[57, none, none, none], [none, 73, 63, none]]
  notebook.put([], bests)
  expect notebook.with_bests(bests) == notebook
}

// README.md's rules for the notebook, kept with a time for each try in place of an order.
data ModelTry {
  list: Int,
  number: Int,
  time: Int,
  scores: Map<Storm, Int>,
  is_pinned: Bool,
  name: Text = "",
}

test "a long session agrees with a plain model" (seed: u8) {
  var dice = random.new(seed), notebook = Notebook(), bests = Bests {}
  var model = List<ModelTry>(), count = 0, leaders = Map<Storm, (Int, Int)>()
  for time in 0..300 {
    (named, letters) = (dice.below(60), [0, 1, 24, 25][dice.below(4)])
    naming = notebook.set_name(nth_list(named), " {"x".repeat(letters)} ")
    if model.find_where(one => one.list == named) is some(at) {
      expect naming == if letters <= 24 { :named } else { :too_long }
      if letters <= 24 { model[at].name = "x".repeat(letters) }
    } else {
      expect naming == :gone
    }

    (list, storm, deed) = (dice.below(60), Storm.all[dice.below(4)], dice.below(10))
    if deed < 4 {
      at = model.find_where(one => one.list == list) else continue
      wants_pin = deed > 0
      others = model.count(one => one.is_pinned and one.list != list)
      expect notebook.set_pinned(model[at].number, wants_pin) == (not wants_pin or others < 20)
      model[at].is_pinned = wants_pin and others < 20
    } else {
      score = (list * 7 + Int(storm) * 13) % 41
      is_run = deed < 9
      if is_run {
        run(edit notebook, edit bests, list, storm, score)
        if score > (leaders.get(storm)?.1 else -1) { leaders[storm] = (list, score) }
      } else {
        notebook.put(nth_list(list), bests)
      }

      if not model.any(one => one.list == list) {
        if model.size == 30 {
          spare =
            model.filter(one => not one.is_pinned and not leaders.any((_, it) => it.0 == one.list))
          oldest = spare.map(one => one.time).min()
          model.retain(one => one.time != oldest)
        }

        count += 1
        model.push(ModelTry { list, number: count, time, scores: Map(), is_pinned: false })
      }

      for edit one in model {
        if one.list == list { one.time = time }
        if one.list == list and is_run { one.scores[storm] = score }
      }
    }

    expect numbers(notebook) == model.map(one => one.number)
  }

  expect json.try_decode<Notebook>(json.encode(notebook)) == notebook
  for one in model {
    kept = notebook.find(nth_list(one.list)) else panic("a try is missing")
    expect kept.number == one.number and kept.is_pinned == one.is_pinned and kept.name == one.name
    for storm in Storm.all { expect kept.score(storm) == one.scores.get(storm) }
  }
}

test "a zero is a score, so it counts as the Worst and comes before a blank" {
  var notebook = Notebook(), bests = Bests {}
  for storm in Storm.all { run(edit notebook, edit bests, 1, storm, Int(storm)) }
  for list in [2, 3, 2] { run(edit notebook, edit bests, list, :turncoat, 5) }
  notebook.put([], bests)
  expect notebook.in_order(:number).map(one => one.worst()) == [none, none, none, 0]
  expect notebook.in_order(:worst).map(one => one.number) == [1, 4, 3, 2]
  expect notebook.in_order(:storm(:first_snow)).map(one => one.number) == [1, 4, 3, 2]
  expect notebook.in_order(:storm(:turncoat)).map(one => one.number) == [3, 2, 1, 4]
  expect Storm.all.map(storm => notebook.highest(storm)) == [0, 5, 2, 3]
}

test "a notebook that was saved before there were names opens with none" {
  older = `{"tries":[{"number":7,"rules":[],"scores":[0,6,null,5],"is_pinned":true}],`
    + `"next_number":9}`
  expect Notebook.from_saved(older)?.tries
    == [Try { number: 7, rules: [], scores: [0, 6, none, 5], is_pinned: true, name: "" }]
}
