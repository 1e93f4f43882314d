// The best score in each storm, and the manners that earned it.
import json { Json }
import ./manners { Rule }
import ./night { Night }
import ./storms { Storm }

pub data Best { storm: Storm, score: Int, rules: List<Rule> }
pub Best is Json

pub fn Best.of(record: Night) -> Best {
  Best { storm: record.storm, score: record.score(), rules: record.rules }
}

pub fn in_every_storm(rules: [Rule]) -> List<Best> {
  Storm.all.map(storm => Best.of(Night(storm, rules)))
}

pub data Records { bests: List<Best> = [] }
pub Records is Json

pub fn Records.best(self, storm: Storm) -> Best? { @bests.first_where(best => best.storm == storm) }

pub fn Records.offer(edit self, attempt: Best) {
  claim @best(attempt.storm)
    == if (old self).best(attempt.storm) is some(held) and held.score >= attempt.score {
      held
    } else {
      attempt
    }

  claim every other: Storm {
    other == attempt.storm or @best(other) == (old self).best(other)
  }

  // No night can cost the player a score that they've earned.
  claim every storm: Storm {
    if (old self).best(storm) is some(held) {
      @best(storm) is some(now) and now.score >= held.score
    }
  }

  if @best(attempt.storm) is some(best) and best.score >= attempt.score { return }
  @bests.retain(best => best.storm != attempt.storm)
  @bests.push(attempt)
}

test "only a higher score in the same storm replaces a record" {
  var records = Records {}
  records.offer(Best { storm: :turncoat, score: 30, rules: [] })
  records.offer(Best { storm: :carousel, score: 10, rules: [] })
  records.offer(Best { storm: :turncoat, score: 31, rules: manners.starter })
  records.offer(Best { storm: :turncoat, score: 31, rules: [] })
  expect Storm.all.map(storm => records.best(storm)?.score) == [none, 31, 10, none]
  expect records.best(:turncoat)?.rules == manners.starter
}
