// Asks what a try is to be called.
import browser
import icons { Icon }
import widgets/dialog
import ./notebook { Try }
import ./saved
import ./try_name { most_characters }

var being_named: Try? = none

pub view NameButton(one: Try) {
  live verb = if one.name.is_empty() { "Name" } else { "Rename" }

  <button
    class="ghost icon small pencil"
    aria-label="{@verb} try {one.number}"
    data-tip={@verb}
    on.click={@being_named = one}
  >
    <Icon name={icons.pencil}/>
  </button>
}

// It's drawn outside the table, since another tab can move or drop the try's row.
pub view NameDialog() {
  if @being_named is some(one) {
    <dialog.Dialog aria-label="A name for try {one.number}" on.close={@being_named = none}>
      <NameForm key={one.number} one={one}/>
    </dialog.Dialog>
  }
}

view NameForm(one: Try) {
  var typed = one.name
  var refusal: Text? = none

  fn save() {
    match saved.set_name(one.rules, @typed) {
      :named => @being_named = none
      :too_long => {
        length = try_name.length(@typed)
        @refusal = "A name can have up to {most_characters} characters, and that one has {length}."
      }
      :gone => @refusal = "Try {one.number} is no longer in the notebook."
    }
  }

  <form on.submit={save()}>
    <label>
      "What should try {one.number} be called?"
      <input
        autocomplete="off"
        dir="auto"
        aria-describedby="name-hint"
        aria-invalid={@refusal is not none}
        value={edit @typed}
        on.input={@refusal = none}
        on.mount={element.select()}
      />
    </label>
    <small id="name-hint" class="muted">
      "Up to {most_characters} characters. Leave it empty for no name."
    </small>
    if @refusal is some(reason) { <p class="refusal" role="alert">{reason}</p> }
    <footer>
      <button type="button" on.click={@being_named = none}>"Cancel"</button>
      <button class="primary">"Save"</button>
    </footer>
  </form>
}
