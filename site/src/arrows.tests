import ./manners { Rule }
import ./night { Night }

test "the arrows reach every bird, however the huddle has stretched" {
  roam = Rule { feeling: :anything, place: :anywhere, action: each(:walk_downwind, :circle) }
  frames = Night(:white_howl, [roam]).frames
  for turn in 0..180 by 10 {
    spots = frames[turn].entries.map(entry => entry.spot)
    var reached = Set.of([spots[turn]]), waiting: List<Spot> = [spots[turn]]
    while waiting.pop() is some(spot) {
      for arrow in Arrow.all {
        next = arrow.next(spots, spot) else continue
        if reached.add(next) { waiting.push(next) }
      }
    }

    expect reached.size == 300
  }
}
