import test_tabs { BrowserTab, css, open_blank_tab, becomes_true }
import ./link
import ./manners { Action, Feeling, Place, Rule }
import ./night { Night }

// The starting manners: as `written` reads them, as the notebook lists them, and in a link.
pub const starter: List<Text> = ["chilled anywhere walk_downwind", "too_warm anywhere make_room"]

pub const starter_sentences: List<Text> = [
  "When chilled or colder, anywhere: walk downwind",
  "When too warm, anywhere: make room",
]

pub const starter_in_a_link = "chilled-anywhere-walk_downwind/too_warm-anywhere-make_room"

pub const long_link =
  "/#3/turncoat/freezing-on_edge-walk_downwind/cozy-inside-make_room/anything-anywhere-push_in"

// A different list of one manner for each number below 240.
pub fn nth_list(number: Int) -> List<Rule> {
  (place, feeling) = (Place.all[number % 8], Feeling.all[number / 8 % 5])
  [Rule { feeling, place, action: Action.all[number / 40] }]
}

// The night that a link plays, given what follows its #.
pub fn night_of(fragment: Str) -> Night {
  shared = link.decode(fragment) else panic("the link doesn't open")
  Night(shared.storm, shared.rules)
}

// Opening a tab

// A low frame rate keeps the waits cheap.
pub fn blank_tab(browser: Str = "player") -> BrowserTab {
  tab = open_blank_tab(browser: browser)
  tab.set_frame_rate(4)
  tab
}

// A hidden tab is one that a middle click opens.
pub fn open_page(
  address: Str = "/",
  browser: Str = "player",
  is_hidden: Bool = false,
) -> BrowserTab {
  tab = blank_tab(browser)
  if is_hidden { tab.hide() }
  tab.visit(address)
  tab
}

// What the browser keeps

// The keys are written out, and not taken from saved.stet, since players' saves are under them.
pub table Save | storage_key: Str {
  own_manners  | "huddle.draft"
  bests        | "huddle.records"
  notebook     | "huddle.notebook"
}

pub fn stored(tab: BrowserTab, save: Save) -> Text? { tab.stored(:local, save.storage_key) }

// Saves as another tab would.
pub fn store(tab: BrowserTab, save: Save, contents: Str?, is_heard: Bool = true) {
  tab.store(:local, save.storage_key, contents, is_heard: is_heard)
}

// What the player does

pub fn choose_storm(tab: BrowserTab, title: Str) { tab.click(css("[role=tab] span", text: title)) }

// Edits the starting manners into the long link's.
pub fn write_three_for_turncoat(tab: BrowserTab) {
  choose_storm(tab, "Turncoat")
  tab.click("Add a manner")
  tab.type("Manner 1: feeling", "freezing")
  tab.type("Manner 1: place", "on the edge")
  tab.type("Manner 2: feeling", "cozy or warmer")
  tab.type("Manner 2: place", "inside")
  tab.type("Manner 3: action", "push toward warmth")
}

pub fn run_to_dawn(tab: BrowserTab) {
  tab.click("Run the blizzard")
  tab.click("Skip to dawn")
}

pub fn try_all_four(tab: BrowserTab) {
  tab.click("Try all four storms")
  expect becomes_true(30s, () => tab.is_visible("Try all four storms"))
}

pub fn score_button(number: Int, storm: Str) -> Text {
  css("[aria-label^='Watch try {number} in {storm}']")
}

pub fn name_try(tab: BrowserTab, number: Int, name: Str) {
  tab.click(css("#try-{number} .pencil"))
  tab.type(css("dialog input"), name)
  tab.click("Save")
}

// Returns the link that was copied, as an address to visit.
pub fn share(tab: BrowserTab) -> Text {
  tab.press_in("Share these manners", "enter")
  copied_link(tab)
}

pub fn copied_link(tab: BrowserTab) -> Text {
  address = tab.copied() else panic("nothing was copied")
  "/#{address.cut_text("/#").1 else panic("the link has no #")}"
}

pub fn wait_out_notices(tab: BrowserTab) {
  expect becomes_true(30s, () => tab.count(css(".toast")) == 0)
}

// What the page shows

pub const damaged = "That link is damaged, so nothing was loaded."

pub fn text(tab: BrowserTab, selector: Str) -> Text { tab.texts(css(selector)).join(" | ") }

// The time and the storm, and at dawn the score and whose story is told.
pub fn on_show(tab: BrowserTab) -> Text {
  text(tab, ".clock, .score b, [role=tab][aria-selected=true], #story h2")
}

// Reads each manner back from its three fields.
pub fn written(tab: BrowserTab) -> List<Text> {
  List.filled_by(tab.count(css(".rule")), at => {
    ["feeling", "place", "action"].map(part => tab.value("Manner {at + 1}: {part}")).join(" ")
  })
}

pub fn try_numbers(tab: BrowserTab) -> List<Int> {
  tab.texts(css(".tries .try-name")).filter_map(name => name.strip_prefix("Try ")?.to_int())
}

pub fn try_manners(tab: BrowserTab, number: Int) -> List<Text> {
  tab.texts(css("#try-{number} li"))
}

// Reads a try's four scores and its Worst back from the page.
pub fn try_scores(tab: BrowserTab, number: Int) -> Text {
  tab.texts(css("#try-{number} :is(.result, .worst) b")).join(" ")
}

pub fn shown_name(tab: BrowserTab, number: Int) -> Text? {
  tab.texts(css("#try-{number} .given-name")).first()
}
