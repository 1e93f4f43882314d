// Says what the followed bird senses, which manner that calls for, and what comes of it.
import ./blizzard
import ./colony { Entry }
import ./manners { Action, Rule }
import ./names
import ./senses { Senses }
import ./shuffle { Move }
import ./warmth { Band }

pub view Caption() {
  <div class="caption">
    if blizzard.shown is some(shown) and blizzard.followed is some(bird) {
      <p>
        <b>{names.full(bird)}</b>
        " {describe(blizzard.frame.entries[bird], shown.rules)}"
      </p>
      if bird == shown.coldest {
        <small>"Tonight's coldest. Click any bird to follow it."</small>
      } else {
        <button class="small" on.click={blizzard.follow(shown.coldest)}>
          "Follow the coldest"
        </button>
      }
    } else {
      <p>
        "It's dusk. The middle has heat to spare, and the windward edge is already blue. "
        <b>"Can your manners give everyone a turn inside?"</b>
      </p>
    }
  </div>
}

fn describe(entry: Entry, rules: [Rule]) -> Text {
  state = "is {Band.of(entry.felt.warmth).label}, {whereabouts(entry.felt)}."
  first =
    manners.first_match(rules, entry.felt) else return "{state} No manner fits, so it stands still."
  chosen = rules[first].action
  "{state} Manner {first + 1} says to {chosen.label}{what_came_of(chosen, entry.move)}."
}

fn whereabouts(felt: Senses) -> Text {
  place = if felt.is_inside() { "inside" } else { "on the edge" }
  if felt.is_in_wind() { "{place} and in the wind" } else { "{place} and out of the wind" }
}

fn what_came_of(chosen: Action, move: Move) -> Text {
  match move {
    :squeezed_past(other) => ", and it squeezes past {names.first(other)}"
    :gave_way(other) => ", and it lets {names.first(other)} by"
    :walked(path) => ", and it goes {path.size.with_noun("step", "steps")}"
    :turned_back => ", but it finds nowhere snugger and comes back"
    :stayed if chosen == :stand_still => ""
    :stayed if chosen == :make_room => ", but nobody asks"
    :stayed => ", but there's no way through"
  }
}
