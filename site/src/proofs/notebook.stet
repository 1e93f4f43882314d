// A try that must stay is pinned or is the one holder of some storm's best.
part of notebook

spec fn holders(tries: [Try], bests: Bests, storm: Storm) -> Int {
  tries.count(one => bests.best(storm) is some(best) and best.rules == one.rules)
}

proof fn count_those_that_stay(tries: [Try], bests: Bests) {
  claim tries.count(one => one.must_stay(bests))
    <= tries.count(one => one.is_pinned)
      + holders(tries, bests, :first_snow)
      + holders(tries, bests, :turncoat)
      + holders(tries, bests, :carousel)
      + holders(tries, bests, :white_howl)

  if tries.size > 0 { count_those_that_stay(tries[1..], bests) }
}

proof fn one_holder(notebook: Notebook, bests: Bests, storm: Storm) {
  claim holders(notebook.tries, bests, storm) <= 1
}
