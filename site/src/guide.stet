// Help for the player: a field guide to the birds, and a note after each night.
import icons { Icon }
import widgets/dialog
import ./advice
import ./blizzard
import ./manners { Action }
import ./senses { windy_from }
import ./shuffle { longest_walk }
import ./storms { minutes_in_a_turn }

pub view FieldNote() {
  <p class="field-note">
    <Icon name={icons.lightbulb}/>
    if blizzard.has_ended and blizzard.shown is some(shown) {
      {advice.hint(shown).text}
    } else {
      "Penguins never shove. A cold bird can walk around the edge, but it can only go in where a neighbor makes room."
    }
  </p>
}

pub view GuideButton() {
  var is_open = false

  <button class="ghost" on.click={@is_open = true}>
    <Icon name={icons.book_open}/>"Field guide"
  </button>
  if @is_open {
    <dialog.Dialog class="guide" aria-label="A field guide to huddling" on.close={@is_open = false}>
      <header>
        <h2>"A field guide to huddling"</h2>
        <button class="ghost icon" aria-label="Close" on.click={@is_open = false}>
          <Icon name={icons.x}/>
        </button>
      </header>
      <Guide/>
    </dialog.Dialog>
  }
}

view Guide() {
  <p>
    "Every {minutes_in_a_turn} minutes, each penguin acts on the first manner that fits. "
    "It knows only its own warmth, the wind, and the birds that it's touching. "
    "It's " <b>"inside"</b> " when it touches six, and " <b>"in the wind"</b>
    " when {windy_from} km/h or more gets through."
  </p>
  <p>
    "Every bird knows at once which way the wind blows, even deep inside. It feels a change in the "
    "wind's strength a turn later, and a sheltered bird later still."
  </p>
  <dl>
    for choice in Action.all {
      <dt>{choice.label}</dt>
      <dd>{explain(choice)}</dd>
    }
  </dl>
  <p>
    "On the edge, \"downwind\" and \"upwind\" only set a walker's first step. It then follows the "
    "edge, and may end up on any side. It goes up to {longest_walk} steps, and stops at the first "
    "spot that's snugger than its own, or else comes back. It won't set out if it's wedged in, or "
    "if leaving could split the huddle. Moving costs a little heat."
  </p>
  <p>
    <b>"Comfort"</b>
    " is 100 for a bird that's cozy, 25 where freezing begins, and 0 soon after. Being too warm earns "
    "nothing extra. Your score is the night's average comfort for whichever bird had the least."
  </p>
}

table explain(choice: Action) -> Str {
  :stand_still   => "Keeps its spot, and lets nobody by."
  :walk_downwind => "Swaps with a downwind neighbor who's making room, or else takes the edge."
  :walk_upwind   => "The same, but heading into the wind."
  :circle        => "Walks clockwise along the edge, wherever the wind is."
  :push_in       => "Swaps with the warmest neighbor who's making room, if that bird is warmer."
  :make_room     => "Stays put, but gives its spot to the first neighbor who asks."
}
