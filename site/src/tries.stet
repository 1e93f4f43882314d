// The notebook on the page.
import icons { Icon }
import extra/data_table { Column, Query }
import widgets/toasts
import ./blizzard
import ./draft
import ./naming { NameButton, NameDialog }
import ./notebook { Order, Try, most_pins, most_tries }
import ./rating
import ./saved
import ./storms { Storm }
import ./verdict { Stars }

pub view NotebookButton() {
  <button class="ghost" on.click={open_notebook()}>
    <Icon name={icons.notebook_pen}/>"Notebook"
  </button>
}

fn open_notebook() {
  Window.focus("notebook")
  Window.scroll_to("notebook")
}

const orders: List<(Text, Order)> = [("Number", Order.number)]
  + Storm.all.map(storm => (Text(storm.title), Order.storm(storm)))
  + [("Worst", Order.worst)]

pub view Tries() {
  var chosen_order = 0

  <section id="notebook" tabindex="-1">
    <header>
      <hgroup>
        <h2>"Notebook of tries"</h2>
        <p class="room">
          "It holds {most_tries} tries, and has {saved.notebook.tries.size} now. To make room, the one "
          "that was last run or put here longest ago goes, unless it's pinned or holds a best."
        </p>
        <p>"Choose a score or a blank to watch that night. A crown marks each storm's highest."</p>
      </hgroup>
      if not saved.notebook.tries.is_empty() {
        <label>
          "Order by"
          <select value={edit @chosen_order}>
            for at, (label, _) in orders key at { <option value="{at}">{label}</option> }
          </select>
        </label>
      }
    </header>
    if saved.notebook.tries.is_empty() {
      <p class="no-tries">
        "No tries yet. Run a night to dawn or try all four storms, and the scores are written here."
      </p>
    } else {
      <TryTable order={orders[@chosen_order].1}/>
    }
  </section>
  <NameDialog/>
}

// The table's own sorting goes both ways, so its columns are only drawn.
fn column(field: Str, label: Str) -> Column { data_table.column(field, label, has_data: false) }

view TryTable(order: Order) {
  live columns = [column("try", "Try"), column("manners", "Manners")]
    + Storm.all.map(storm => column(storm.name, storm.title))
    + [column("worst", "Worst")]

  live rows = saved.notebook.in_order(order)
  live table =
    data_table.table(@rows, one => "{one.number}", @columns, Query { page_size: most_tries })

  <data_table.Table table={@table} label="Tries" class="tries" cards={false}>
    view row(index, row) {
      <data_table.TableRow
        id="try-{row.record.number}"
        tabindex="-1"
        aria-current={if row.record.rules == draft.rules { "true" } else { none }}
        table={@table}
        index={index}
        row={row}
        cell={Cell}
      />
    }
  </data_table.Table>
}

view Cell(one: Try, field: Text) {
  match field {
    "try" => <Heading one={one}/>
    "manners" => <Manners one={one}/>
    "worst" => if one.worst() is some(worst) {
      <p class="worst"><small>"Worst "</small><b>"{worst}"</b></p>
    }
    else => <Score one={one} storm={Storm.from_name(field) else panic("the rest are storms")}/>
  }
}

view Heading(one: Try) {
  <div class="heading">
    <PinButton one={one}/>
    <b class="try-name">"Try {one.number}"</b>
    <NameButton one={one}/>
    if one.rules == draft.rules { <span class="badge">"In the editor"</span> }
    if not one.name.is_empty() { <p class="given-name"><bdi>{one.name}</bdi></p> }
  </div>
}

// The try whose pin was just refused.
var refused: Int? = none

fn toggle_pin(one: Try) {
  @refused = if saved.set_pinned(one.number, not one.is_pinned) { none } else { one.number }
}

view PinButton(one: Try) {
  <button
    class="ghost icon small pin"
    aria-label="Pin try {one.number}"
    aria-pressed={one.is_pinned}
    data-tip={if one.is_pinned { "Unpin" } else { "Pin, to keep it" }}
    on.click={toggle_pin(one)}
  >
    <Icon name={icons.pin}/>
  </button>
}

view Manners(one: Try) {
  if @refused == one.number and not one.is_pinned and not saved.notebook.can_pin_more() {
    <p class="refusal" role="alert">
      "Only {most_pins} tries can be pinned, so that there's room for new ones. Unpin one first."
    </p>
  }

  if one.rules.is_empty() {
    <p>"No manners at all"</p>
  } else {
    <ol>
      for at, rule in one.rules key at { <li>{rule.sentence()}</li> }
    </ol>
  }
}

view Score(one: Try, storm: Storm) {
  live is_highest = one.score(storm) is some(score) and saved.notebook.highest(storm) == score

  live spoken = if one.score(storm) is some(score) {
    "{score}, {rating.stars(storm, score)} of 3 stars{if @is_highest { ", highest" } else { "" }}"
  } else {
    "not run yet"
  }

  <button
    class="result keep-clear"
    class.highest={@is_highest}
    aria-label="Watch try {one.number} in {storm.title}: {@spoken}"
    on.click={watch(one, storm)}
  >
    <small>{storm.title}</small>
    if one.score(storm) is some(score) {
      <b>
        if @is_highest { <Icon name={icons.crown}/> }
        "{score}"
      </b>
      <Stars count={rating.stars(storm, score)}/>
    } else {
      <b class="blank">"–"</b>
    }
  </button>
}

fn watch(one: Try, storm: Storm) {
  if draft.borrow(one.rules) { toasts.show("Try {one.number}'s manners loaded.") }
  blizzard.choose(storm)
  blizzard.run(one.rules)
  Window.focus("theater")
  Window.scroll_to("theater")
}
