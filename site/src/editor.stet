// Where the player writes the manners.
import icons { Icon }
import extra/sortable { Sortable }
import ./all_four { TryAllButton }
import ./blizzard
import ./draft
import ./ice { colony_size }
import ./manners { Action, Feeling, Place, Rule }
import ./rulebook { Line, most_rules }
import ./storms { turns_in_a_night }

// These only mean something while the list is the one that was run.
live uses: List<Int> = if @is_on_show { @uses_on_show } else { [] }
live uses_on_show: List<Int> = blizzard.shown?.uses() else []
live is_on_show = blizzard.shown?.rules == draft.rules

live followed_birds_rule: Size? = if @is_on_show and blizzard.followed is some(bird) {
  manners.first_match(draft.rules, blizzard.frame.entries[bird].felt)
} else {
  none
}

pub view Editor() {
  <section tabindex="-1">
    <h2>"Write the manners"</h2>
    <p class="lead">"Each bird follows the first one that fits. If none does, it stands still."</p>
    if draft.is_borrowed {
      <p class="borrowed">
        "These are borrowed. Editing them moves your own to the notebook. "
        <button class="link" on.click={draft.show_own()}>"Undo"</button>
      </p>
    }
    if draft.rules.is_empty() {
      <p class="bare">
        "No manners at all. Run it, and see what happens to the birds on the edge."
      </p>
    } else {
      <Sortable
        class="rules"
        label="Manners"
        items={draft.rulebook.lines}
        id={line => line.id}
        name={line => line.rule.sentence()}
        by_handle_only
        on.move={draft.move(value.id, value.to.index)}
      >
        view row(line) {
          position =
            draft.rulebook.position(line.id) else panic("every row is a line of the rulebook")
          <RuleRow line={line} position={position}/>
        }
      </Sortable>
    }
    <button class="ghost add" disabled={draft.rulebook.is_full()} on.click={draft.add()}>
      if draft.rulebook.is_full() {
        "A penguin can only remember {most_rules}"
      } else {
        <Icon name={icons.plus}/>
        "Add a manner"
      }
    </button>
    <div class="runs keep-clear">
      <button class="primary" on.click={run()}>
        <Icon name={icons.snowflake}/>"Run the blizzard"
      </button>
      <TryAllButton/>
    </div>
    <p class="stale" role="status">
      if blizzard.shown is not none and not @is_on_show {
        "The night on show used your earlier manners."
      }
    </p>
  </section>
}

fn run() {
  blizzard.run(draft.rules)
  Window.scroll_into_view("theater")
}

view RuleRow(line: Line, position: Size) {
  live number = position + 1

  <div class="rule" class.in-use={@followed_birds_rule == position}>
    <span class="word">"{@number}. When"</span>
    <select
      aria-label="Manner {@number}: feeling"
      value={line.rule.feeling}
      on.change={draft.rewrite(line.id, Rule { ..line.rule, feeling: value })}
    >
      for feeling in Feeling.all { <option value={feeling.name}>{feeling.label}</option> }
    </select>
    <select
      aria-label="Manner {@number}: place"
      value={line.rule.place}
      on.change={draft.rewrite(line.id, Rule { ..line.rule, place: value })}
    >
      for place in Place.all { <option value={place.name}>{place.label}</option> }
    </select>
    <span class="word">"then"</span>
    <div class="outcome">
      <select
        aria-label="Manner {@number}: action"
        value={line.rule.action}
        on.change={draft.rewrite(line.id, Rule { ..line.rule, action: value })}
      >
        for choice in Action.all { <option value={choice.name}>{choice.label}</option> }
      </select>
      <Usage rule={line.rule} position={position}/>
      <button
        class="ghost icon small"
        aria-label="Remove manner {@number}"
        on.click={draft.remove(line.id)}
      >
        <Icon name={icons.x}/>
      </button>
    </div>
  </div>
}

view Usage(rule: Rule, position: Size) {
  <small class="usage">
    if draft.rules.find_where(other => other.hides(rule)) is some(first) and first < position {
      <span class="warning">"{first + 1} always fits first"</span>
    } else if @uses.get(position) is some(count) {
      {share_of_turns(count)}
    }
  </small>
}

fn share_of_turns(count: Int) -> Text {
  percent = count * 100 / (colony_size * turns_in_a_night)
  if count == 0 {
    "never used"
  } else if percent == 0 {
    "rarely used"
  } else {
    "{percent}% of turns"
  }
}
