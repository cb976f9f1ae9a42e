import test_tabs { BrowserTab, css, wait }
import ./helpers {
  choose_night, first_night_win, let_the_page_reply, open_game, picture_of, play, select_bar,
  state_of, text_of,
}

with test_tabs

const button = "#wait-for-hum"

// Reads the button's words and its price, as in "Until 2:00 | +2".
fn offer_of(tab: BrowserTab) -> Text { text_of(tab, "{button} small, {button} .price") }

// Presses the button, and gives the page time for all of its shifts.
fn sit_tight(tab: BrowserTab) {
  tab.click(css(button))
  wait(5s)
}

fn expect_teenagers_move(tab: BrowserTab, state: Str) {
  expect state_of(tab) == state and text_of(tab, ".prompt") == "Your move, teenager"
  expect tab.count(css(".waiting")) == 0
}

test "with hints the button says what it needs, and a hum on the next turn takes one wait" {
  tab = open_game(night: 1)
  tab.click("Hints")
  expect offer_of(tab) == "Until 2:15 | Needs 7 quiet | +1"
  expect tab.count(css("{button} .need:not(.short)")) == 1
  sit_tight(tab)
  expect text_of(tab, ".news").ends_with("The cat pads to stair 9.")
  expect_teenagers_move(tab, "Teenager 2:15 the hall 12")
  expect text_of(tab, "{button} .price") == "0"
}

test "the button can be red while a single wait is green" {
  tab = open_game(night: 1, moves: ["Step", "Step"])
  tab.click("Hints")
  expect text_of(tab, "#move-wait .need:not(.short)") == "Needs 10 quiet"
  expect offer_of(tab) == "Until 3:15 | No reserve is safe | +1"
  expect tab.count(css("{button} .need.short")) == 1
}

test "key 4 waits until the hum, and taking back undoes just the last wait" {
  tab = open_game(night: 3)
  expect offer_of(tab) == "Until 2:00 | +2"
  tab.press("4")
  expect tab.is_visible("Waiting for the hum, until 2:00.") and offer_of(tab) == ""
  let_the_page_reply()
  expect text_of(tab, ".news") == "The cat pads to stair 5. The teenager holds still."
  expect tab.is_visible("Waiting for the hum, until 2:00.")
  wait(5s)
  expect text_of(tab, ".news").ends_with("The basket turns up on stair 8.")
  expect_teenagers_move(tab, "Teenager 2:00 the hall 11")
  expect text_of(tab, ".outlook").starts_with("Safe reserve 9 ")
  tab.click("Take back")
  wait(5s)
  expect_teenagers_move(tab, "Teenager 1:45 the hall 10")
}

test "a person's shift is followed at once by the next wait" {
  tab = open_game(night: 3, role: "Two players", moves: ["Wait for the hum"])
  tab.click(css("#move-cat_down"))
  expect state_of(tab) == "Two players 2:00 the hall 11"
  expect text_of(tab, ".prompt") == "Your move, parent"
  expect tab.is_visible("Waiting for the hum, until 2:00.")
  play(tab, ["Basket down"])
  expect_teenagers_move(tab, "Two players 2:00 the hall 11")
}

test "a reload keeps the wait that was made, and stops the waiting" {
  tab = open_game(night: 3, role: "Two players", moves: ["Wait for the hum"])
  tab.reload()
  expect state_of(tab) == "Two players 1:45 the hall 10"
  expect text_of(tab, ".prompt") == "Your move, parent"
  play(tab, ["Cat down"])
  expect_teenagers_move(tab, "Two players 1:45 the hall 10")
}

test "during a hum it waits for the next, and the review has ordinary waits" {
  tab = open_game(night: 5)
  expect tab.count(css(".fridge.humming")) == 1 and offer_of(tab) == "Until 2:00 | +3"
  sit_tight(tab)
  expect_teenagers_move(tab, "Teenager 2:00 the hall 11")
  tab.click("Give up")
  expect tab.count(css(".moment")) == 7
    and tab.count(css(".chart .overspent, .chart .reopened")) == 1
  expect text_of(tab, ".blame") == "Overspent at 1:15"
  select_bar(tab, 0)
  expect text_of(tab, ".caption").starts_with("1:15, before “Wait”. This move overspent")
}

test "after the night's last hum the button is greyed, and does nothing" {
  tab = open_game(night: 6)
  for (time, quiet) in [("2:15", 7), ("3:00", 10), ("3:15", 11), ("4:00", 12), ("4:15", 12)] {
    sit_tight(tab)
    expect_teenagers_move(tab, "Teenager {time} the hall {quiet}")
  }

  expect offer_of(tab) == "No more hum tonight" and tab.is_disabled(css(button))
  before = tab.screen()
  tab.press("4")
  wait(5s)
  expect tab.screen() == before
}

test "waiting for the hum isn't help" {
  tab = open_game(night: 1, moves: first_night_win[..8])
  sit_tight(tab)
  play(tab, ["Stretch"])
  expect text_of(tab, ".award").starts_with("★★")
}

test "a parent has no such button, and 4 still moves the basket up" {
  tab = open_game(night: 6, role: "Parent")
  expect tab.count(css(button)) == 0 and text_of(tab, ".news").contains("stretch")
  tab.press("4")
  expect text_of(tab, ".news").ends_with("The basket turns up on stair 5.")
}

test "taking back in the middle undoes the last wait, and no more are made" {
  role = each("Teenager", "Two players")
  tab = open_game(night: 5, role: role, moves: ["Wait for the hum"])
  if role == "Two players" { play(tab, ["Cat down"]) }
  expect tab.is_visible("Waiting for the hum, until 2:00.")
  tab.click("Take back")
  wait(5s)
  expect_teenagers_move(tab, "{role} 1:30 the hall 9")
  play(tab, if role == "Two players" { ["Wait", "Basket up"] } else { ["Wait"] })
  expect_teenagers_move(tab, "{role} 1:45 the hall 10")
}

type Detour = reload | other_role | other_night | start_over

test "a game that's left in the middle of the waiting doesn't go on with it" {
  tab = open_game(night: 5)
  tab.click(css(button))
  match each(Detour.all) {
    :reload => tab.reload()
    :other_role => for role in ["Two players", "Teenager"] { tab.click(role) }
    :other_night => for number in [1, 5] { choose_night(tab, number) }
    :start_over => {
      tab.click("Start over")
      tab.click(css("#move-wait"))
    }
  }

  wait(5s)
  expect_teenagers_move(tab, "Teenager 1:30 the hall 9")
}

test "a parent who gives up stops the waiting, and playing on doesn't resume it" {
  tab = open_game(night: 3, role: "Two players", moves: ["Wait for the hum"])
  tab.click("Give up")
  expect text_of(tab, ".summary h2") == "The parent gave up." and tab.count(css(".waiting")) == 0
  tab.click("Play on from here")
  play(tab, ["Cat down"])
  expect_teenagers_move(tab, "Two players 1:45 the hall 10")
}

test "hints, a dialog, the role on show and keys that do nothing leave the waiting alone" {
  tab = open_game(night: 5)
  tab.click(css(button))
  tab.click("Teenager")
  for key in ["4", "1", "g", "h", "?"] { tab.press(key) }
  wait(5s)
  tab.press("escape")
  expect_teenagers_move(tab, "Teenager 2:00 the hall 11")
}

test "two players keep the focus through the waiting" {
  tab = open_game(night: 3, role: "Two players")
  tab.focus(css(button))
  tab.press("enter")
  expect tab.is_focused(css("#move-cat_down"))
  tab.press("enter")
  expect tab.is_focused(css("#move-cat_down"))
  tab.click(css("#move-basket_down"))
  expect tab.is_focused(css("#move-step"))
}

// The teenager has 7, which would be plenty if two more waits weren't coming.
fn open_waiting_short() -> BrowserTab {
  tab = open_game(night: 6, role: "Two players")
  tab.click("Hints")
  play(tab, ["Stretch", "Cat down", "Wait for the hum"])
  expect state_of(tab) == "Two players 2:30 stair 2 7"
  tab
}

test "during the waiting every reserve, its color and Give up count the waits that are to come" {
  tab = open_waiting_short()
  expect text_of(tab, ".outlook.short") == "Safe reserve 9 · 2 short"
  expect tab.count(css(".pip.needed")) == 9 and text_of(tab, ".stair-reserve.short") == "9"
  expect text_of(tab, "#move-basket_up .need.short") == "They’d need 9"
  expect text_of(tab, "#move-door_down .need.short") == "They’d need 8"
  expect text_of(tab, "#move-door_up .need:not(.short)") == "They’d need 7"
  tab.press("g")
  expect not tab.is_visible("Give up") and text_of(tab, ".prompt") == "Your move, parent"

  play(tab, ["Higher door"])
  expect state_of(tab) == "Two players 2:45 stair 2 8"
  expect text_of(tab, ".outlook:not(.short)") == "Safe reserve 8 · 0 to spare"
  expect text_of(tab, ".prompt") == "Your move, parent" and tab.is_visible("Give up")
}

test "once a reload has stopped the waiting, the reserve is the ordinary one" {
  tab = open_waiting_short()
  tab.reload()
  expect text_of(tab, ".outlook") == "Safe reserve 3 · 4 to spare" and tab.is_visible("Give up")
}

test "the review of a game that was given up during the waiting has the ordinary reserves" {
  tab = open_waiting_short()
  play(tab, ["Higher door"])
  tab.click("Give up")
  for _ in 0..2 { tab.press("left") }
  expect text_of(tab, ".outlook") == "Safe reserve 3 · 4 to spare"
  expect tab.count(css(".chart .overspent, .chart .reopened")) == 0
}

test "waiting that no meter could survive says so, and the parent can't give up" {
  tab = open_game(night: 2, role: "Two players", moves: ["Wait for the hum"])
  expect text_of(tab, ".level strong") == "12" and not tab.is_visible("Give up")
  expect text_of(tab, ".outlook") == "No reserve is safe from here."
}

test "the page keeps a win that the waiting gives it" {
  tab = open_game(night: 1, moves: ["Stretch", "Stretch"])
  sit_tight(tab)
  expect_teenagers_move(tab, "Teenager 3:15 stair 4 10")
  expect tab.count(css(".outlook.short")) == 1 and tab.is_visible("Give up")
}

test "the page shifts differently for single waits, which leave the teenager free to move" {
  tab = open_game(moves: ["Stretch", "Stretch", "Wait", "Wait", "Wait"])
  expect_teenagers_move(tab, "Teenager 3:15 stair 4 10")
  expect picture_of(tab).contains("The cat is on stair 8,")
  expect text_of(tab, ".outlook") == "Safe reserve 9 · 1 to spare"

  tab.click("Start over")
  play(tab, ["Stretch", "Stretch"])
  sit_tight(tab)
  expect_teenagers_move(tab, "Teenager 3:15 stair 4 10")
  expect picture_of(tab).contains("The cat is on stair 5,")
  expect text_of(tab, ".outlook") == "Safe reserve 11 · 1 short"
}
