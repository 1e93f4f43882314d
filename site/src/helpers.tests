import test_tabs { BrowserTab, css, open_blank_tab, becomes_true }
import ./manners { Action, Feeling, Place, Rule }

// A low frame rate keeps the waits cheap.
pub fn open_page(address: Str = "/", browser: Str = "player") -> BrowserTab {
  tab = open_blank_tab(browser: browser)
  tab.set_frame_rate(4)
  tab.visit(address)
  tab
}

pub fn text(tab: BrowserTab, selector: Str) -> Text { tab.texts(css(selector)).join(" | ") }

pub fn run_to_dawn(tab: BrowserTab) {
  tab.click("Run the blizzard")
  tab.click("Skip to dawn")
}

pub fn choose_storm(tab: BrowserTab, title: Str) { tab.click(css("[role=tab] span", text: title)) }

// Reads each manner back from its three fields.
pub fn written(tab: BrowserTab) -> List<Text> {
  List.filled_by(tab.count(css(".rule")), at => {
    ["feeling", "place", "action"].map(part => tab.value("Manner {at + 1}: {part}")).join(" ")
  })
}

// A different list of one manner for each number below 240.
pub fn nth_list(number: Int) -> List<Rule> {
  (place, feeling) = (Place.all[number % 8], Feeling.all[number / 8 % 5])
  [Rule { feeling, place, action: Action.all[number / 40] }]
}

// Reads a try's four scores and its Worst back from the page.
pub fn try_scores(tab: BrowserTab, number: Int) -> Text {
  tab.texts(css("#try-{number} :is(.result, .worst) b")).join(" ")
}

pub fn try_numbers(tab: BrowserTab) -> List<Int> {
  tab.texts(css(".tries .try-name")).filter_map(name => name.strip_prefix("Try ")?.to_int())
}

pub const long_link =
  "/#3/turncoat/freezing-on_edge-walk_downwind/cozy-inside-make_room/anything-anywhere-push_in"

pub fn try_all_four(tab: BrowserTab) {
  tab.click("Try all four storms")
  expect becomes_true(30s, () => tab.is_visible("Try all four storms"))
}

pub fn score_button(number: Int, storm: Str) -> Text {
  css("[aria-label^='Watch try {number} in {storm}']")
}

pub fn name_try(tab: BrowserTab, number: Int, name: Str) {
  tab.click(css("#try-{number} .pencil"))
  tab.type(css("dialog input"), name)
  tab.click("Save")
}

pub fn shown_name(tab: BrowserTab, number: Int) -> Text? {
  tab.texts(css("#try-{number} .given-name")).first()
}
