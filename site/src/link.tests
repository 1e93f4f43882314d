// Links and saved bests outlive this build, so these nights are pinned down to the last step. If a
// change fails here, it changes the night behind every link that has been sent, and the stars of
// every score that has been saved.
import ./colony { Entry }
import ./helpers { night_of }
import ./names
import ./night { Night }

// This is written out by hand, so that renaming a field or a case leaves a fingerprint as it is.
fn numbers(entry: Entry) -> List<Int> {
  move: List<Int> = match entry.move {
    :stayed => [0]
    :squeezed_past(other) => [1, other]
    :gave_way(other) => [2, other]
    :walked(path) => [3] + path.flat_map(spot => [spot.column, spot.row])
    :turned_back => [4]
  }

  move + [entry.felt.wind.speed, entry.spot.column, entry.spot.row, entry.warmth]
}

fn fingerprint(night: Night) -> Int {
  var hash = 0
  for frame in night.frames {
    for entry in frame.entries {
      for number in numbers(entry) { hash = (hash * 65_599 + number).floor_mod(999_999_937) }
    }
  }

  hash
}

fn outcome(address: Str) -> Text {
  night = night_of(address)
  "{night.score()} {names.full(night.coldest)} {fingerprint(night)}"
}

// Between them, these have every storm, feeling and place, and every action that moves a bird.
test "a link plays the night that it always has" {
  expect outcome("first_snow") == "0 Hugo Sleet 946735191"
  expect outcome("white_howl/anything-anywhere-walk_downwind") == "10 Fitz Sleet 601519645"
  expect outcome("first_snow/chilled-anywhere-walk_downwind/too_warm-anywhere-make_room")
    == "57 Una Waddles 572798409"
  expect outcome(
    "turncoat/freezing-in_wind-circle/cozy-by_chilled-make_room/anything-by_too_warm-push_in"
  ) == "15 Wren Pebble 513871436"
  expect outcome(
    "carousel/cozy-inside-make_room/cozy-sheltered-walk_upwind/chilled-on_edge-walk_downwind"
  ) == "14 Ingrid Snowfoot 977217946"
  expect outcome(
    "white_howl/cozy-anywhere-make_room/freezing-by_freezing-circle/anything-anywhere-push_in"
  ) == "36 Tobin Waddles 781304521"
}

test "the words that links and saves are written in stay the same" {
  expect Storm.all.map(storm => storm.name).join(" ") == "first_snow turncoat carousel white_howl"
  expect Feeling.all.map(feeling => feeling.name).join(" ")
    == "anything freezing chilled cozy too_warm"
  expect Place.all.map(place => place.name).join(" ")
    == "anywhere on_edge inside in_wind sheltered by_freezing by_chilled by_too_warm"
  expect Action.all.map(action => action.name).join(" ")
    == "stand_still walk_downwind walk_upwind circle push_in make_room"
}

test "a link reads back, unless it has too many manners" (storm: Storm, rules: List<Rule>) {
  decoded = decode(encode(Link { storm, rules }))
  if rules.size <= 5 { expect decoded == Link { storm, rules } } else { expect decoded is none }
}

expect decode(each("", "drizzle", "turncoat/cozy-inside", "turncoat/cozy-inside-dance")) is none

test "a link's number has to be one digit, and the number of whole manners after its storm" {
  rule = "/cozy-inside-make_room"
  for count in 0..=6 {
    for number in ["0", "1", "2", "3", "4", "5", "6", "", "01", "+1", "-0", " 1", "1/1"] {
      opens = decode("{number}/turncoat{rule.repeat(count)}") is not none
      expect opens == (count <= 5 and number == "{count}")
    }
  }

  expect decode("0/turncoat/") is none and decode("1/turncoat{rule}/") is none
  expect decode("1{rule}") is none and decode("1/turncoat{rule}-circle") is none
}

test "a link that begins with its storm opens with no number" (storm: Storm, rules: List<Rule>) {
  var older: Text = storm.name
  for rule in rules {
    older.add("/{rule.feeling.name}-{rule.place.name}-{rule.action.name}")
  }

  expect decode(older) == if rules.size <= 5 { some(Link { storm, rules }) } else { none }
  expect decode("{older}/") is none and decode("{older}-circle") is none
}

type Manners = List<Rule> where it.size <= 5

fn expect_whole_or_nothing(shared: Link) {
  whole = encode(shared)
  expect decode(whole) == shared
  for size in 0..whole.size { expect decode(whole.first_bytes(size)) is none }
}

test "a shared link that's cut anywhere is refused" (storm: Storm, rules: Manners) {
  expect_whole_or_nothing(Link { storm, rules })
}

test "the way that a name is written in a link stays the same" {
  shared = Link { storm: :turncoat, rules: [], name: "Zoë" }
  expect encode(shared) == "named/Wm_Dqw/0/turncoat"
  expect decode("named/Wm_Dqw/0/turncoat") == shared
}

test "a link with any name reads back, unless it's cut" (
  storm: Storm,
  rules: Manners,
  typed: Text,
) {
  if try_name.from_typed(typed) is some(name) {
    expect_whole_or_nothing(Link { storm, rules, name })
  }
}

test "a name can look like part of a link" {
  name = each("", "a/0/turncoat", "named/", "100% #1?", "%2F", "a\u{0}\t\u{2028}b", "🇳🇴".repeat(24))
  expect_whole_or_nothing(Link { storm: :carousel, rules: manners.starter, name })
}

test "a link is refused if its name couldn't have been given, or its number is missing" {
  for name in [
    "",
    " ",
    " a",
    "a\nb",
    "a\rb",
    "a\u{0}\nb",
    "a".repeat(25),
    "e" + "\u{308}".repeat(384),
  ] {
    expect decode("named/{codec.base64_url(name)}/0/turncoat") is none
  }

  for rest in ["_w/0/turncoat", "YQ==/0/turncoat", "YR/0/turncoat", "YQ/turncoat", "0/turncoat"] {
    expect decode("named/{rest}") is none
  }

  expect decode("named/YQ/named/YQ/0/turncoat") is none
}
