// A whole blizzard, from dusk to dawn, and its score.
import ./colony { Colony, Entry, Frame }
import ./ice { Bird, colony_size }
import ./manners { Rule }
import ./storms { Storm, turns_in_a_night }
import ./true_record
import ./warmth

pub type Night {
  pub readonly storm: Storm,
  pub readonly rules: List<Rule>,
  pub readonly frames: List<Frame>,
  totals: List<Int>,
  pub readonly coldest: Bird,
}
  claim @frames.size == 180 and @totals.size == colony_size
  claim every frame in @frames { colony.follows(frame, @rules) }
  claim every frame in @frames { true_record.is_fair(frame, @rules) }
  claim every frame in @frames { true_record.is_truly_felt(frame) }
  claim every turn, frame in @frames { frame.gale == @storm.wind(turn) }
  claim every turn in 1..@frames.size { true_record.carries_on(@frames[turn - 1], @frames[turn]) }
  claim every frame in @frames {
    every bird: Bird {
      frame.entries[bird].warmth == true_record.weathered(frame, bird).warmth
    }
  }
  claim every bird: Bird { @totals[bird] == total_comfort(@frames, bird) }
  claim every bird: Bird { @totals[@coldest] <= @totals[bird] }
  // A tie goes to the bird with the lowest number.
  claim every bird in 0..@coldest { @totals[@coldest] < @totals[bird] }

fn total_comfort(frames: [Frame], bird: Bird) -> Int {
  frames.sum(frame => warmth.comfort(frame.entries[bird].warmth))
}

pub fn Night.new(storm: Storm, rules: [Rule]) -> Night {
  claim result.storm == storm and result.rules == rules

  var birds = Colony(storm.wind(0)), frames = List<Frame>()
  for turn in 0..turns_in_a_night {
    invariant if frames.last() is some(last) { birds.is_as_left_by(last) }

    frames.push(birds.take_turn(rules, storm.wind(turn), turn))
  }

  totals = List.filled_by(colony_size, bird => total_comfort(frames, bird))
  var coldest: Bird = 0
  for bird in 0..colony_size {
    if totals[bird] < totals[coldest] { coldest = bird }
  }

  Night { storm, rules, frames, totals, coldest }
}

// A bird's comfort, averaged over the night and rounded down.
pub fn Night.comfort(self, bird: Bird) -> Int {
  // The sum is written out, since a slip in total_comfort would change a claim that called it.
  claim result == @frames.sum(frame => warmth.comfort(frame.entries[bird].warmth)) / 180

  @totals[bird] / turns_in_a_night
}

pub fn Night.score(self) -> Int {
  // The score is a real bird's comfort, and none of the three hundred had less.
  claim any bird in 0..300 { result == @comfort(bird) }
  claim every bird in 0..300 { result <= @comfort(bird) }

  @comfort(@coldest)
}

pub fn Night.average_comfort(self) -> Int { @totals.sum() / (turns_in_a_night * colony_size) }

pub fn Night.life(self, bird: Bird) -> List<Entry> {
  claim result.size == @frames.size
  claim every turn, entry in result { entry == @frames[turn].entries[bird] }

  @frames.map(frame => frame.entries[bird])
}

// How many times each rule was acted on, by all the birds together.
pub fn Night.uses(self) -> List<Int> {
  var counts = List.filled(@rules.size, 0)
  for frame in @frames {
    for entry in frame.entries {
      if manners.first_match(@rules, entry.felt) is some(first) { counts[first] += 1 }
    }
  }

  counts
}

// Every bird, from the worst off to the best.
pub fn Night.ranking(self) -> List<Bird> {
  claim result.size == colony_size
  claim every bird: Bird { result.has(bird) }
  claim every at in 1..colony_size { @comfort(result[at - 1]) <= @comfort(result[at]) }

  // The roll call begins with the bird whose story is told, even in a tie.
  claim result[0] == @coldest

  birds: List<Bird> = List.filled_by(colony_size, bird => bird)
  prove birds[@coldest] == @coldest
  ranked = birds.sorted_by(bird => @totals[bird])

  // The first ties with the coldest, and the sort keeps birds that tie in order.
  prove ranked.has(@coldest)
  prove @totals[ranked[0]] == @totals[@coldest]
  prove ranked[0] <= @coldest
  ranked
}
