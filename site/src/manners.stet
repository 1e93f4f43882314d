// The rules that a player can write, and how a bird picks one.
import json { Json }
import ./senses { Senses }
import ./warmth { Band, Warmth, chilled_below, freezing_below, too_warm_from }

pub table Feeling | label: Str {
  anything        | "feeling anything"
  freezing        | "freezing"
  chilled         | "chilled or colder"
  cozy            | "cozy or warmer"
  too_warm        | "too warm"
}

pub table Place | label: Str {
  anywhere      | "anywhere"
  on_edge       | "on the edge"
  inside        | "inside"
  in_wind       | "in the wind"
  sheltered     | "out of the wind"
  by_freezing   | "by a freezing bird"
  by_chilled    | "by a chilled bird"
  by_too_warm   | "by a too-warm bird"
}

// An action that `squeezes` trades places with a neighbor who is making room. Failing that, one
// that `walks` goes along the huddle's edge.
pub table Action | label: Str           | squeezes: Bool | walks: Bool {
  stand_still    | "stand still"        | false          | false
  walk_downwind  | "walk downwind"      | true           | true
  walk_upwind    | "walk upwind"        | true           | true
  circle         | "circle the huddle"  | false          | true
  push_in        | "push toward warmth" | true           | false
  make_room      | "make room"          | false          | false
}

// The claims about walking read that column too, so they wouldn't notice a slip in it.
claim every chosen: Action {
  chosen.walks == (chosen is :walk_downwind | :walk_upwind | :circle)
}

pub data Rule { feeling: Feeling, place: Place, action: Action }

pub Feeling is Json
pub Place is Json
pub Action is Json
pub Rule is Json

// What a new player starts with. It's a fair try, and leaves plenty to find.
pub const starter: List<Rule> = [
  Rule { feeling: :chilled, place: :anywhere, action: :walk_downwind },
  Rule { feeling: :too_warm, place: :anywhere, action: :make_room },
]

pub fn Feeling.fits(self, warmth: Warmth) -> Bool {
  // A manner's words agree with the band that the caption and the legend give the bird.
  claim result == match Band.of(warmth) {
    :freezing => self is :anything | :freezing | :chilled
    :chilled => self is :anything | :chilled
    :cozy => self is :anything | :cozy
    :too_warm => self is :anything | :cozy | :too_warm
  }

  match self {
    :anything => true
    :freezing => warmth < freezing_below
    :chilled => warmth < chilled_below
    :cozy => warmth >= chilled_below
    :too_warm => warmth >= too_warm_from
  }
}

spec fn is_by(felt: Senses, band: Band) -> Bool {
  any neighbor in felt.touch { neighbor is some(other) and Band.of(other) == band }
}

fn Place.fits(self, felt: Senses) -> Bool {
  claim result == match self {
    :anywhere => true
    :on_edge => any neighbor in felt.touch { neighbor is none }
    :inside => every neighbor in felt.touch { neighbor is not none }
    :in_wind => felt.wind.speed >= 40
    :sheltered => felt.wind.speed < 40
    :by_freezing => is_by(felt, :freezing)
    :by_chilled => is_by(felt, :chilled) or is_by(felt, :freezing)
    :by_too_warm => is_by(felt, :too_warm)
  }

  match self {
    :anywhere => true
    :on_edge => not felt.is_inside()
    :inside => felt.is_inside()
    :in_wind => felt.is_in_wind()
    :sheltered => not felt.is_in_wind()
    :by_freezing => touches(felt, :freezing)
    :by_chilled => touches(felt, :chilled)
    :by_too_warm => touches(felt, :too_warm)
  }
}

fn touches(felt: Senses, feeling: Feeling) -> Bool {
  felt.touch.any(neighbor => neighbor is some(other) and feeling.fits(other))
}

pub fn Rule.matches(self, felt: Senses) -> Bool { @feeling.fits(felt.warmth) and @place.fits(felt) }

// Returns the position of the rule that a bird acts on.
pub fn first_match(rules: [Rule], felt: Senses) -> Size? {
  claim (result is none) == every rule in rules { not rule.matches(felt) }
  claim if result is some(first) {
    first < rules.size
      and rules[first].matches(felt)
      and every earlier in 0..first { not rules[earlier].matches(felt) }
  }

  rules.find_where(rule => rule.matches(felt))
}

// A bird that no rule matches stands still.
pub fn action_for(rules: [Rule], felt: Senses) -> Action {
  claim every at, rule in rules {
    if rule.matches(felt) and every earlier in 0..at { not rules[earlier].matches(felt) } {
      result == rule.action
    }
  }

  claim if every rule in rules { not rule.matches(felt) } { result == :stand_still }

  first = first_match(rules, felt) else return :stand_still
  rules[first].action
}

// Whether `later` can never be used while this rule is above it. It may miss a case, but the
// editor's warning is never a false alarm.
pub fn Rule.hides(self, later: Rule) -> Bool {
  claim if result {
    every felt: Senses { @matches(felt) or not later.matches(felt) }
  }

  has_feeling = @feeling == later.feeling
    or (@feeling, later.feeling) is (:anything, _) | (:chilled, :freezing) | (:cozy, :too_warm)
  has_place =
    @place == later.place or (@place, later.place) is (:anywhere, _) | (:by_chilled, :by_freezing)
  has_feeling and has_place
}

pub fn Rule.sentence(self) -> Text { "When {@feeling.label}, {@place.label}: {@action.label}" }
