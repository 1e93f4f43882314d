// The huddle starts in one piece, and a swap leaves the same spots taken. A walker only leaves
// neighbors that stand in a row, who stay joined without it, and it ends beside another bird.
part of one_piece

pub proof fn holds_at_first(spots: [Spot]) {
  require spots.size == colony_size
  require grows_outward(spots)
  claim holds(spots)

  prove every fence: Fence { not fence.splits(spots) } by {
    if fence.parts_no_neighbors(spots) { first_are_together(spots, fence, colony_size) }
  }
}

proof fn first_are_together(spots: [Spot], fence: Fence, count: Int) {
  require spots.size == colony_size
    and 1 <= count <= colony_size
    and fence.parts_no_neighbors(spots)
  require grows_outward(spots)
  claim every bird in 0..count { not fence.parts(spots[bird], spots[0]) }
  decreases count

  if count > 1 { first_are_together(spots, fence, count - 1) }
}

pub proof fn holds_after_a_swap(was: [Spot], now: [Spot], a: Bird, b: Bird) {
  require was.size == colony_size and now.size == colony_size
  require now[a] == was[b] and now[b] == was[a]
  require every other: Bird { other == a or other == b or now[other] == was[other] }
  claim if holds(was) { holds(now) }
}

pub proof fn holds_after_a_walk(was: [Spot], now: [Spot], walker: Bird, at_home: Touch) {
  require was.size == colony_size and now.size == colony_size
  require every other: Bird {
    other == walker or (now[other] == was[other] and was[other] != was[walker])
  }

  require is_felt(was, walker, was[walker], at_home) and footwork.can_get_out(at_home)
  require any friend: Bird { friend != walker and now[walker].touches(was[friend]) }
  claim if holds(was) { holds(now) }

  if not holds(was) { return }
  prove every fence: Fence { not fence.splits(now) } by {
    if fence.parts_no_neighbors(now) { others_are_together(was, walker, at_home, fence) }
  }
}

spec fn Fence.parts_no_others(self, spots: [Spot], walker: Bird) -> Bool {
  require spots.size == colony_size

  every a: Bird {
    every b: Bird {
      if a != walker and b != walker and spots[a].touches(spots[b]) {
        not @parts(spots[a], spots[b])
      }
    }
  }
}

// The walker's neighbors are all on one side of the fence. Moving the fence to put its spot on that
// side too would split the whole huddle, if the others weren't together.
proof fn others_are_together(spots: [Spot], walker: Bird, touch: Touch, fence: Fence) {
  require spots.size == colony_size and holds(spots) and fence.parts_no_others(spots, walker)
  require every other: Bird { other == walker or spots[other] != spots[walker] }
  require is_felt(spots, walker, spots[walker], touch) and footwork.can_get_out(touch)
  claim every a: Bird {
    every b: Bird {
      a == walker or b == walker or not fence.parts(spots[a], spots[b])
    }
  }

  home = spots[walker]
  prove every a: Bird {
    every b: Bird {
      if home.touches(spots[a]) and home.touches(spots[b]) { not fence.parts(spots[a], spots[b]) }
    }
  } by {
    neighbors_are_together(spots, walker, touch, fence, a, b)
  }

  is_inside = any other: Bird {
    home.touches(spots[other]) and fence.inside.has(spots[other])
  }

  moved = Fence {
    inside: if is_inside {
      fence.inside + [home]
    } else {
      fence.inside.filter(spot => spot != home)
    },
  }

  prove every other: Bird {
    other == walker or moved.inside.has(spots[other]) == fence.inside.has(spots[other])
  }

  prove moved.parts_no_neighbors(spots)

  // The huddle was in one piece, so every bird is on the same side of the moved fence.
  prove not moved.splits(spots)
}

// They stand in a row, so each touches the next.
proof fn neighbors_are_together(
  spots: [Spot],
  walker: Bird,
  touch: Touch,
  fence: Fence,
  a: Bird,
  b: Bird,
) {
  require spots.size == colony_size and fence.parts_no_others(spots, walker)
  require is_felt(spots, walker, spots[walker], touch) and footwork.can_get_out(touch)
  require spots[walker].touches(spots[a]) and spots[walker].touches(spots[b])
  claim not fence.parts(spots[a], spots[b])

  fenced = range_list(0, 6).map(side => fence.has_neighbor(spots, walker, side))

  a_row_is_alike(touch, fenced)
  if spots[walker].side_of(spots[a]) is some(a_side)
      and spots[walker].side_of(spots[b]) is some(b_side) {
    prove touch[a_side] is not none and touch[b_side] is not none
  }
}

spec fn Fence.has_neighbor(self, spots: [Spot], walker: Bird, side: Int) -> Bool {
  require spots.size == colony_size

  any other: Bird {
    spots[walker].side_of(spots[other]) is some(found)
      and found == side
      and @inside.has(spots[other])
  }
}

proof fn a_row_is_alike(touch: Touch, fenced: [Bool]) {
  require fenced.size == 6 and footwork.can_get_out(touch)
  require every side: Side {
    if touch[side] is not none and touch[(side + 1) % 6] is not none {
      fenced[side] == fenced[(side + 1) % 6]
    }
  }

  claim every a: Side {
    every b: Side {
      if touch[a] is not none and touch[b] is not none { fenced[a] == fenced[b] }
    }
  }
}
