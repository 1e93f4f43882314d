import test_tabs { BrowserTab, wait }
import ./helpers { open_page, written }
import ./manners { Place }

with test_tabs

type Edit = add | remove | rewrite(Place)
type Look = open_link | open_bare_link | use_best | undo | linger | reload
type Deed = change(Edit) | look(Look)

const best = `{"bests":[{"storm":"first_snow","score":0,"rules":[]}]}`

// Every edit changes the list, so one that can't be made gives way to one that can.
fn make(tab: BrowserTab, change: Edit) {
  size = written(tab).size
  match change {
    :rewrite(place) if size > 0 and tab.value("Manner {size}: place") != place.name =>
      tab.type("Manner {size}: place", place.label)
    :remove if size > 0 => tab.click("Remove manner 1")
    else => tab.click(if size == 5 { "Remove manner 5" } else { "Add a manner" })
  }
}

fn have(tab: BrowserTab, look: Look) {
  match look {
    :open_link => tab.visit("/#first_snow/cozy-inside-circle")
    :open_bare_link => tab.visit("/#first_snow")
    :use_best => if tab.is_visible("Use those manners") { tab.click("Use those manners") }
    :undo => if tab.is_visible("Undo") { tab.click("Undo") }
    :linger => wait(11s)
    :reload => tab.reload()
  }
}

test "whatever the player looks at, the next visit has the manners that they last edited" (
  deeds: [Deed; 6],
) {
  set_time_limit(5m)
  tab = open_page()
  tab.store(:local, "huddle.records", best)
  var own = written(tab)
  for deed in deeds {
    match deed {
      :look(look) => have(tab, look)
      :change(change) => {
        make(tab, change)
        own = written(tab)
      }
    }
  }

  tab.reload()
  expect written(tab) == own
}
