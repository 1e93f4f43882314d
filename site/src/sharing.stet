// Copies a link to the manners, and opens one that a friend has sent.
import browser
import icons { Icon }
import router
import widgets/toasts
import ./blizzard
import ./draft
import ./link

// The clipboard is behind a port, so that a test can have the browser refuse it.
pub port Copier {
  write(address: Str) within forever -> copied | refused
}

pub data BrowserCopier {}

pub BrowserCopier is Copier {
  fn write(self, address: Str) -> Copier.write {
    if await Clipboard.write(address) { :copied } else { :refused }
  }
}

pub view ShareButton() {
  <button class="ghost" on.click={await copy_link()}>
    <Icon name={icons.link}/>"Share these manners"
  </button>
}

fn copy_link() {
  address = "{window.origin}{window.location.pathname}#{link.encode(blizzard.storm, draft.rules)}"
  if await Copier.write(address) is :copied {
    toasts.show("Link copied. It plays the same night for anyone.", kind: :success)
  } else {
    toasts.show("Copy this link: {address}", duration: 0s)
  }
}

task open_link {
  restart on router.fragment()

  if router.fragment().is_empty() { return }
  if link.decode(router.fragment()) is some((storm, rules)) {
    blizzard.choose(storm)
    draft.borrow(rules, "Shared manners loaded.")
  } else {
    toasts.show("That link is damaged, so your own manners are still here.", kind: :warning)
  }

  // Otherwise a reload would open the link again, over the player's edits.
  router.replace("/")
}
