const everyone: List<Bird> = List.filled_by(colony_size, bird => bird)

fn all_standing() -> List<Intent> {
  List.filled(colony_size, Intent { action: :stand_still, warmth: 7000 })
}

fn bird_at(ground: Ice, column: Int, row: Int) -> Bird {
  ground.occupant(Spot { column, row }) else panic("nobody is there")
}

fn are_touching(a: Spot, b: Spot) -> Bool { [0, 1, 2, 3, 4, 5].any(side => a.beside(side) == b) }

fn size_of_group(ground: Ice, first: Bird) -> Int {
  var found = Set.of([first]), waiting: List<Bird> = [first]
  while waiting.pop() is some(bird) {
    for side in 0..6 {
      other = ground.occupant(ground.spots[bird].beside(side)) else continue
      if found.add(other) { waiting.push(other) }
    }
  }

  found.size
}

test "pushing gets nowhere unless a neighbor makes room" {
  var ground = Ice(), intents = all_standing()
  east = bird_at(ground, 1, 0)
  intents[0] = Intent { action: :push_in, warmth: 1000 }
  expect carry_out(edit ground, intents, 0, everyone).all(move => move == :stayed)

  intents[east].action = :make_room
  moves = carry_out(edit ground, intents, 0, everyone)
  expect moves[0] == :squeezed_past(east) and moves[east] == :gave_way(0)
  expect bird_at(ground, 1, 0) == 0 and bird_at(ground, 0, 0) == east
}

test "when six birds want one place, only the first gets it" {
  var ground = Ice(), intents = all_standing()
  intents[0].action = :make_room
  for bird in 1..=6 { intents[bird] = Intent { action: :push_in, warmth: 1000 } }
  moves = carry_out(edit ground, intents, 0, everyone)
  expect moves.count(move => move != :stayed) == 2
  expect bird_at(ground, 0, 0) == 1
}

test "a bird on the front walks downwind, and one in the lee finds nothing better" {
  var ground = Ice(), intents = all_standing()
  (front, lee) = (bird_at(ground, -9, 0), bird_at(ground, 8, 1))
  intents[front].action = :walk_downwind
  intents[lee].action = :walk_downwind
  moves = carry_out(edit ground, intents, 0, everyone)
  expect moves[front] is :walked(_) and moves[lee] == :turned_back
  expect ground.spots[front].column * 2 + ground.spots[front].row > -18
}

test "a walker that's offered room downwind takes that, and not the edge" {
  var ground = Ice(), intents = all_standing()
  (front, behind) = (bird_at(ground, -9, 0), bird_at(ground, -8, 0))
  intents[front].action = :walk_downwind
  intents[behind].action = :make_room
  expect carry_out(edit ground, intents, 0, everyone)[front] == :squeezed_past(behind)
}

test "whatever birds try, they move step by step and stay in one huddle" (
  mix: [Intent; 7],
  headings: [Heading; 3],
) {
  var ground = Ice()
  intents = List.filled_by(colony_size, bird => mix[bird % 7])
  for heading in headings {
    before = copy ground.spots
    for bird, move in carry_out(edit ground, intents, heading, everyone) {
      (from, to) = (before[bird], ground.spots[bird])
      match move {
        :stayed | :turned_back => expect to == from
        :squeezed_past(other) | :gave_way(other) =>
          expect to == before[other] and are_touching(from, to)
        :walked(path) => {
          expect are_touching(from, path[0]) and path.last() == to and path.size <= 20
          for i in 1..path.size { expect are_touching(path[i - 1], path[i]) }
        }
      }
    }
  }

  expect size_of_group(ground, 0) == 300
}
