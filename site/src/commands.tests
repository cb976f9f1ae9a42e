import test_tabs { BrowserTab, css, open_tab, wait }
import ./helpers { open_game, open_lost_climb, play_by_key, text_of }

with test_tabs

test "the number keys make the moves of whoever's turn it is" {
  tab = open_game(role: "Two players")
  tab.press("2")
  tab.press("3")
  expect text_of(tab, ".news") == "A stretch to stair 2 costs 4. The basket turns up on stair 5."
  expect text_of(tab, ".pinned") == "The next shift can’t be the basket."
  tab.press("u")
  expect text_of(tab, ".news") == "A stretch to stair 2 costs 4." and text_of(tab, ".pinned") == ""
}

test "keys can't move for the page, or from behind a dialog" {
  tab = open_game()
  for _ in 0..3 { tab.press("1") }
  wait(2s)
  tab.press("?")
  expect tab.is_visible("House rules")
  tab.press("1")
  tab.press("escape")
  expect tab.count(css("dialog")) == 0 and text_of(tab, ".countdown") == "11 turns to dawn"
  tab.click("Watch")
  tab.press("2")
  expect text_of(tab, ".countdown") == "12 turns to dawn"
}

test "the arrow keys step through the replay, and stop at its ends" {
  tab = open_lost_climb()
  tab.press("right")
  tab.press("left")
  expect text_of(tab, ".level") == "1 of 12 quiet"
  for _ in 0..12 { tab.press("left") }
  tab.press("right")
  expect text_of(tab, ".level") == "7 of 12 quiet"
}

test "two players can take turns with Enter, without losing the focus" {
  tab = open_game(role: "Two players")
  tab.focus(css("#move-step"))
  for next in ["#move-cat_down", "#move-step", "#move-cat_down"] {
    tab.press("enter")
    expect tab.is_focused(css(next))
  }
}

test "holding H shows the hints, and doesn't hide them again" {
  tab = open_game()
  tab.key_down("h")
  tab.key_repeat("h")
  tab.key_up("h")
  expect tab.count(css(".need")) == 4
}

test "a held key acts once, unless it steps through the night's moves" {
  set_time_limit(120s)
  key = each("1", "2", "3", "4", "5", "6", "left", "right", "h", "u", "R", "m", "n", "?")
  (held, pressed) = (open_tab("/"), open_tab("/", browser: "other"))
  for tab in [held, pressed] {
    tab.press("m")
    tab.click("Two players")
    play_by_key(tab, ["Stretch", "Cat down", "Step", "Lower door", "Wait", "Cat down", "Stretch"])
    if key is "left" | "right" {
      play_by_key(tab, ["Basket up", "Step"])
      for _ in 0..3 { tab.press("left") }
    }
  }

  if key == "R" { held.key_down("shift") }
  held.key_down(key)
  held.key_repeat(key)
  held.key_up(key)
  pressed.press(key)
  if key is "left" | "right" | "u" { pressed.press(key) }
  expect text_of(held, ".sidebar, dialog") == text_of(pressed, ".sidebar, dialog")
  expect held.is_visible("Turn the sound on") == pressed.is_visible("Turn the sound on")
}

// Opens Rules, and checks what its keys are for.
fn expect_keys(tab: BrowserTab, first: List<Text>) {
  last: List<Text> = [
    "Show or hide hints", "Take a move back", "Start the night over", "Turn the sound off or on",
    "Choose a night", "Show the rules",
  ]

  tab.click("Rules")
  expect tab.texts(css(".keys dt")) == first + last
  tab.click("Close")
}

test "Rules lists the keys for play, the review or a line, and then those that always work" {
  tab = open_game(night: 5, moves: ["Wait"])
  expect_keys(tab, ["Step", "Stretch", "Wait", "Wait for the hum", "Give up a lost game"])
  tab.click("Give up")
  expect_keys(tab, ["Earlier moment", "Later moment"])
  tab.click("Show why")
  expect_keys(tab, [
    "Earlier moment", "Later moment", "Up the line", "Down the line", "Back to the review",
  ])
}
