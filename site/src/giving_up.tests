import test_tabs { css, wait }
import ./helpers { let_the_page_reply, open_game, open_given_up, play, state_of, text_of }

with test_tabs

test "a teenager can give up on their own turn once the climb is lost, and earns nothing" {
  tab = open_game(night: 5)
  expect not tab.is_visible("Give up")
  tab.click(css("#move-wait"))
  expect not tab.is_visible("Give up")
  let_the_page_reply()
  expect text_of(tab, ".news").ends_with("The cat pads to stair 3.")
  tab.click("Give up")
  wait(5s)
  expect text_of(tab, ".summary h2") == "The teenager gave up." and not tab.is_visible("Give up")
  expect text_of(tab, ".blame") == "Overspent at 1:15" and tab.count(css(".moment")) == 3
  expect state_of(tab) == "Teenager 1:30 the hall 9"
  expect tab.count(css(".award, .awake, .tucked-in, .target, .move")) == 0
  expect tab.stored(:local, "progress") is none
  tab.reload()
  expect state_of(tab) == "Teenager 1:15 the hall 8"
}

test "a parent can give up once they've reopened the climb, and nobody gets to bed" {
  tab = open_game(night: 6, role: "Parent")
  expect text_of(tab, ".prompt") == "Your move, parent" and not tab.is_visible("Give up")
  play(tab, ["Cat down"])
  tab.click("Give up")
  wait(30s)
  expect text_of(tab, ".summary h2") == "The parent gave up."
  expect state_of(tab).starts_with("Parent 2:30 stair 4")
  expect text_of(tab, ".explanation").starts_with("At 2:15")
  expect tab.count(css(".chart .reopened")) == 1 and tab.count(css(".award, .tucked-in")) == 0
}

test "of two players, just the one who is behind can give up, by the key too" {
  tab = open_game(night: 4, role: "Two players", moves: ["Step"])
  tab.press("g")
  expect not tab.is_visible("Give up") and text_of(tab, ".prompt") == "Your move, parent"
  play(tab, ["Lower door"])
  expect tab.is_visible("Give up")
  tab.press("g")
  expect text_of(tab, ".summary h2") == "The teenager gave up."
}

test "a game that was given up can be played on from its last moment, and is kept again" {
  tab = open_given_up(1, "Two players", ["Step"])
  expect text_of(tab, ".explanation").starts_with("Every move kept the climb winnable")
  expect tab.stored(:local, "game/1/both") is none
  tab.click("Play on from here")
  for _ in 0..2 {
    expect state_of(tab) == "Two players 2:15 stair 1 11"
    expect text_of(tab, ".prompt") == "Your move, parent"
    tab.reload()
  }

  expect (tab.stored(:local, "game/1/both") else "").contains(`"has_had_help":true`)
}

test "taking back after giving up undoes the person's last move" {
  tab = open_given_up(5, "Teenager", ["Wait"])
  tab.click("Take back")
  expect state_of(tab) == "Teenager 1:15 the hall 8"
  expect text_of(tab, ".prompt") == "Your move, teenager"
}

test "a game that was picked up stops saying so when it's given up, and not for a stray key" {
  (move, is_lost) = each(("Wait", true), ("Stretch", false))
  tab = open_game(night: 5, moves: [move])
  tab.reload()
  tab.press("g")
  expect tab.is_visible("Picked up where you left off.") != is_lost
}
