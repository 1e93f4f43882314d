// Copies a link to the manners, and opens one that a friend has sent.
import browser
import icons { Icon }
import router
import tab
import widgets/dialog
import widgets/toasts
import ./blizzard
import ./dawn
import ./draft
import ./link { Link }
import ./saved

// The clipboard is behind a port, so that a test can have the browser refuse it.
pub port Copier {
  write(address: Str) within forever -> copied | refused
}

pub data BrowserCopier {}

pub BrowserCopier is Copier {
  fn write(self, address: Str) -> Copier.write {
    if await Clipboard.write(address) { :copied } else { :refused }
  }
}

var to_copy_by_hand: Text? = none

pub view ShareButton() {
  <button class="ghost" on.click={await copy_link()}>
    <Icon name={icons.link}/>"Share these manners"
  </button>
  if @to_copy_by_hand is some(address) {
    <dialog.Dialog class="flow" aria-label="Your link" on.close={@to_copy_by_hand = none}>
      <label>
        "Copy this link"
        <input readonly value={address} on.mount={element.select()}/>
      </label>
      <button on.click={@to_copy_by_hand = none}>"Done"</button>
    </dialog.Dialog>
  }
}

fn copy_link() {
  name = saved.notebook.find(draft.rules)?.name else ""
  fragment = link.encode(Link { storm: blizzard.storm, rules: draft.rules, name })
  address = "{window.origin}{window.location.pathname}#{fragment}"
  if await Copier.write(address) is :copied {
    toasts.show("Link copied. It plays the same night for anyone.", kind: :success)
  } else {
    @to_copy_by_hand = address
  }
}

// A link stays in the address until its tab is seen, or its notice could be over by then.
task open_link {
  run while tab.visible
  restart on router.fragment()

  if router.fragment().is_empty() { return }
  if link.decode(router.fragment()) is some(shared) {
    load(shared)
  } else {
    toasts.show("That link is damaged, so nothing was loaded.", kind: :warning)
  }

  // Otherwise a reload would open the link again, over the player's edits.
  router.replace("/")
}

fn load(shared: Link) {
  blizzard.choose(shared.storm)
  dawn.hold_name(shared)
  has_new_manners = draft.borrow(shared.rules)

  // A name is news even if the editor already had its manners.
  if not shared.name.is_empty() {
    toasts.show("Shared manners loaded: {shared.name}")
  } else if has_new_manners {
    toasts.show("Shared manners loaded.")
  }
}
