// What the page tests share: opening a game, playing it, and reading the page.
import random
import test_tabs { BrowserTab, css, open_blank_tab, wait }

// A touch screen has larger text and buttons.
pub data Screen { width: Int, height: Int, has_touch: Bool = false }

pub fn laptop() -> Screen { Screen { width: 1280, height: 800 } }
pub fn phone(has_touch: Bool) -> Screen { Screen { width: 390, height: 780, has_touch } }

// Opens the page with the sound off, chooses the role, and makes these moves once the page has made
// any of its own. Sound would move a test from the simulated browser to Chromium, which is much
// slower.
pub fn open_game(
  night: Int? = none,
  role: Str? = none,
  has_hints: Bool = false,
  moves: [Str] = [],
  screen: Screen? = none,
) -> BrowserTab {
  tab = open_blank_tab()
  if screen is some(size) {
    if size.has_touch { tab.add_touch_screen() }
    tab.resize(size.width, size.height)
  }

  tab.visit(if night is some(number) { "/?night={number}" } else { "/" })
  tab.press("m")
  if role is some(label) {
    tab.click(label)
    let_the_page_reply()
  }

  if has_hints { tab.press("h") }
  play(tab, moves)
  tab
}

pub fn open_given_up(night: Int, role: Str, moves: [Str]) -> BrowserTab {
  tab = open_game(night: night, role: role, moves: moves)
  tab.click("Give up")
  tab
}

// These moves beat the page on the first night.
pub const first_night_win: [Str] = [
  "Step", "Step", "Step", "Step", "Step", "Stretch", "Step", "Stretch", "Wait", "Stretch",
]

// On the first night, two players bring the teenager onto the cat at 2:45 with 8 on the meter. That
// leaves 1, and the next step wakes the house.
pub fn open_lost_climb() -> BrowserTab {
  tab = open_game(role: "Two players")
  play(tab, ["Stretch", "Cat down", "Step", "Lower door", "Wait", "Cat down"])
  play(tab, ["Stretch", "Basket up", "Step"])
  tab
}

// This just outlasts the page's `thinking_time` of one second, so it makes one move and no more.
pub fn let_the_page_reply() { wait(1100ms) }

// Presses each button in turn, and lets the page reply.
pub fn play(tab: BrowserTab, labels: [Str]) {
  for label in labels {
    tab.click(css(".move .name", text: label))
    let_the_page_reply()
  }
}

// The same, by the buttons' number keys, since a click would scroll its button into view.
pub fn play_by_key(tab: BrowserTab, labels: [Str]) {
  for label in labels {
    expect tab.count(css(".move[aria-disabled=false] .name", text: label)) == 1
    index = tab.texts(css(".move .name")).find_where(name => name == label) else panic("no button")
    tab.press("{index + 1}")
    let_the_page_reply()
  }
}

// The key may be for a move that isn't legal, and then does nothing.
pub fn press_any_move(tab: BrowserTab, edit rng: random.Rng) { tab.press("{1 + rng.below(6)}") }

pub fn has_ended(tab: BrowserTab) -> Bool { tab.is_visible(css(".summary")) }

// Plays two players' night out at random, and looks at each of the parent's turns.
pub fn at_each_shift(tab: BrowserTab, seed: Int, look: fn()) {
  var rng = random.new(seed), looks = 0
  while not has_ended(tab) {
    if tab.is_visible("Your move, parent") {
      look()
      looks += 1
    }

    press_any_move(tab, edit rng)
  }

  expect looks > 0
}

pub fn text_of(tab: BrowserTab, selector: Str) -> Text { tab.texts(css(selector)).join(" | ") }

// The picture, as it's described to someone who can't see it.
pub fn picture_of(tab: BrowserTab) -> Text { tab.attribute(css(".scene"), "aria-label") else "" }

// The end of a selector, for something that's drawn at this stair.
pub fn at_stair(stair: Int) -> Text { "[transform^='translate({88 + 64 * stair} ']" }

// The selector for the chart's bar at the moment after this many moves.
pub fn bar(index: Int) -> Text { ".moment:nth-of-type({index + 1})" }
pub fn select_bar(tab: BrowserTab, index: Int) { tab.click(css(bar(index))) }

// The selector for a line's row. Row 0 is its start, and row 1 is its first move.
pub fn line_row(row: Int) -> Text { ".moments li:nth-child({row + 1}) button" }
pub fn select_row(tab: BrowserTab, row: Int) { tab.click(css(line_row(row))) }

pub fn choose_night(tab: BrowserTab, number: Int) {
  tab.click("Nights")
  tab.click(css(".night:nth-child({number})"))
}

// Reads the role, the clock, the teenager's stair and the meter, as in "Teenager 2:45 stair 3 11".
pub fn state_of(tab: BrowserTab) -> Text {
  [
    text_of(tab, ".masthead .segmented [aria-pressed=true]"),
    text_of(tab, "[aria-current=time] .time"),
    picture_of(tab).cut('.').0.replace("The teenager has reached ", ""),
    text_of(tab, ".level strong"),
  ].join(" ")
}

// Follows the hints to the end of the game, choosing a move that matches this selector wherever one
// does. Returns the moves that it made.
pub fn follow_hints(tab: BrowserTab, wanted: Str) -> ignorable List<Text> {
  var moves = List<Text>()
  tab.click("Hints")
  let_the_page_reply()
  while tab.count(css(".summary")) == 0 {
    preferred = tab.texts(css(".move:has({wanted}) .name"))
    legal = tab.texts(css(".move:has(.need) .name"))
    move = preferred.first() else legal[0]
    play(tab, [move])
    moves.push(move)
  }

  tab.click("Hints")
  moves
}

// The first night's stars, for the teenager and then the parent.
pub fn first_stars(tab: BrowserTab) -> Text {
  tab.click("Nights")
  shown = text_of(tab, ".night:first-child .stars")
  tab.click("Close")
  shown
}

// Each reserve is inside the picture, and clear of every name, figure and label.
pub fn expect_clear_reserves(tab: BrowserTab) {
  picture = tab.bounding_box(css(".scene"))
  words = tab.bounding_boxes(css(".stair-number, .board text, .stair-reserve rect, .blame rect"))
  for badge in tab.bounding_boxes(css(".stair-reserve rect")) {
    expect words.count(other => other.overlaps(badge)) == 1
    expect badge.y + badge.height <= picture.y + picture.height
  }
}

pub fn expect_in_view(tab: BrowserTab, selector: Str, window_height: Int) {
  box = tab.bounding_box(css(selector))
  expect box.y >= 0.0 and box.y + box.height <= F64(window_height)
}
