// What a night scored, and the best so far in each storm.
import json { Json }
import ./manners { Rule }
import ./night { Night }
import ./storms { Storm }

// Any night that has reached dawn, however well it went.
pub data Outcome { storm: Storm, score: Int, rules: List<Rule> }
pub Outcome is Json

pub fn Outcome.of(night: Night) -> Outcome {
  Outcome { storm: night.storm, score: night.score(), rules: night.rules }
}

pub fn in_every_storm(rules: [Rule]) -> List<Outcome> {
  Storm.all.map(storm => Outcome.of(Night(storm, rules)))
}

// The outcome with the highest score in each storm that has been run.
pub data Bests { bests: List<Outcome> = [] }
pub Bests is Json

pub fn Bests.best(self, storm: Storm) -> Outcome? {
  @bests.first_where(best => best.storm == storm)
}

pub fn Bests.offer(edit self, outcome: Outcome) {
  claim @best(outcome.storm)
    == if (old self).best(outcome.storm) is some(held) and held.score >= outcome.score {
      held
    } else {
      outcome
    }

  claim every other: Storm {
    other == outcome.storm or @best(other) == (old self).best(other)
  }

  // No night can cost the player a score that they've earned.
  claim every storm: Storm {
    if (old self).best(storm) is some(held) {
      @best(storm) is some(now) and now.score >= held.score
    }
  }

  if @best(outcome.storm) is some(best) and best.score >= outcome.score { return }
  @bests.retain(best => best.storm != outcome.storm)
  @bests.push(outcome)
}

test "only a higher score in the same storm replaces a best" {
  var bests = Bests {}
  bests.offer(Outcome { storm: :turncoat, score: 30, rules: [] })
  bests.offer(Outcome { storm: :carousel, score: 10, rules: [] })
  bests.offer(Outcome { storm: :turncoat, score: 31, rules: manners.starter })
  bests.offer(Outcome { storm: :turncoat, score: 31, rules: [] })
  expect Storm.all.map(storm => bests.best(storm)?.score) == [none, 31, 10, none]
  expect bests.best(:turncoat)?.rules == manners.starter
}
