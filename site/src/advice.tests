import ./helpers { night_of, starter_in_a_link }
import ./manners { Rule }
import ./storms { Storm }

fn hint_for(address: Str) -> Hint { hint(night_of(address)) }

expect hint_for("first_snow/chilled-anywhere-push_in") == :nobody_moved
expect hint_for("first_snow/chilled-anywhere-walk_downwind") == :no_way_in

expect hint_for("first_snow/{starter_in_a_link}") == :few_let_in

expect hint_for("white_howl/chilled-anywhere-walk_downwind/cozy-anywhere-make_room") == :strung_out
expect hint_for("first_snow/chilled-anywhere-push_in/cozy-anywhere-make_room") == :no_walkers
expect hint_for("first_snow/chilled-anywhere-walk_downwind/cozy-anywhere-make_room") == :close
expect hint_for("first_snow/cozy-inside-make_room/chilled-by_chilled-walk_downwind") == :mastered

test "walkers that all turn back aren't said to have stood still" {
  expect hint_for("carousel/freezing-sheltered-walk_upwind") == :all_in_vain
  expect hint_for(
    "carousel/anything-by_too_warm-walk_upwind/cozy-inside-make_room/chilled-anywhere-push_in"
  ) == :all_in_vain
}

test "what a hint says happened is what happened" (storm: Storm, rules: [Rule; 3]) {
  set_time_limit(5m)
  night = Night(storm, rules)
  moves = night.frames.flat_map(frame => frame.entries.map(entry => entry.move))
  has_swaps = moves.any(move => move is :squeezed_past(_))
  has_walks = moves.any(move => move is :walked(_) | :turned_back)
  expect match hint(night) {
    :mastered => night.score() >= rating.marks(storm)[2]
    :nobody_moved => moves.all(move => move is :stayed)
    :all_in_vain => has_walks and moves.all(move => move is not :walked(_))
    :no_way_in => not has_swaps
    :no_walkers => has_swaps and not has_walks
    :strung_out => has_walks
    :few_let_in | :close => has_swaps
  }
}
