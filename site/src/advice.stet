// A nudge for the player, chosen from what went wrong in a night.
import ./colony { Entry }
import ./ice { colony_size }
import ./night { Night }
import ./rating
import ./storms { turns_in_a_night }

pub table Hint | text: Str {
  mastered     | "That's about as well as it can be done. Do the same manners work in the other storms?"
  nobody_moved | "Nobody moved all night. A cold bird has to walk, or push toward one that makes room."
  all_in_vain  | "Every walker found nowhere snugger, and came back. Send other birds, or another way."
  no_way_in    | "Nobody was let in. A swap takes two manners: one to walk or push, and one to make room."
  few_let_in   | "Few birds were let in. Look at the color of the birds just inside the edge. Would those birds make room?"
  strung_out   | "All that walking stretched the huddle thin, and a thin huddle has more edge. Send fewer walkers."
  no_walkers   | "Birds are trading places, but nobody walks. One that's stuck on the front could go round."
  close        | "The warmth is moving. Read the coldest bird's story, and look for where it got stuck."
}

// A round huddle has about 60 birds on its edge.
const edge_of_a_thin_huddle = 70

pub fn hint(night: Night) -> Hint {
  swaps = count(night, entry => entry.move is :gave_way(_))
  walks = count(night, entry => entry.move is :walked(_))
  returns = count(night, entry => entry.move is :turned_back)
  edge = count(night, entry => not entry.felt.is_inside()) / turns_in_a_night
  if rating.stars(night.storm, night.score()) == 3 { return :mastered }
  if walks == 0 and returns > 0 { return :all_in_vain }
  if swaps + walks == 0 { return :nobody_moved }
  if swaps == 0 { return :no_way_in }
  if swaps < 4 * colony_size { return :few_let_in }
  if edge >= edge_of_a_thin_huddle { return :strung_out }
  if walks == 0 { :no_walkers } else { :close }
}

fn count(night: Night, counts: fn(Entry) -> Bool) -> Int {
  night.frames.sum(frame => frame.entries.count(counts))
}
