import test_tabs { BrowserTab, css, open_tab, role, wait }
import ./helpers {
  choose_night, first_night_win, first_stars, let_the_page_reply, open_game, picture_of, play,
  select_bar, state_of, text_of,
}

with test_tabs

const fresh = "Teenager 2:00 the hall 11"
const three_steps_up = "Teenager 2:45 stair 3 11"

fn open_three_steps_up() -> BrowserTab { open_game(moves: first_night_win[..3]) }

fn finish_for_stars(tab: BrowserTab) -> Text {
  play(tab, first_night_win[3..])
  text_of(tab, ".award").cut(' ').0
}

test "a climb comes back after a reload, and can still win two stars" {
  tab = open_three_steps_up()
  before = text_of(tab, ".sidebar")
  tab.reload()
  expect state_of(tab) == three_steps_up and text_of(tab, ".sidebar") == before
  expect text_of(tab, ".outlook") == "Safe reserve 9 · 2 to spare"
  expect picture_of(tab)
    .contains("The cat is on stair 7, the basket is on stair 5, and the study door is open")
  expect finish_for_stars(tab) == "★★"
}

type Help = hints | taking_back | returning_with_hints

test "help is remembered" {
  tab = open_three_steps_up()
  match each(Help.all) {
    :hints => for _ in 0..2 { tab.click("Hints") }
    :taking_back => {
      tab.click("Take back")
      play(tab, ["Step"])
    }
    :returning_with_hints => for button in ["Watch", "Hints", "Teenager"] { tab.click(button) }
  }

  tab.reload()
  expect state_of(tab) == three_steps_up and tab.count(css(".need")) == 0
  expect finish_for_stars(tab) == "★☆"
}

test "each role has its own game, and Start over drops just that one" {
  set_time_limit(120s)
  tab = open_three_steps_up()
  tab.click("Two players")
  expect state_of(tab) == "Two players 2:00 the hall 11"
  play(tab, ["Stretch"])
  choose_night(tab, 2)
  tab.visit("/?night=1")
  expect state_of(tab) == "Two players 2:15 stair 2 7"
  expect text_of(tab, ".prompt") == "Your move, parent"
  tab.click("Teenager")
  expect state_of(tab) == three_steps_up
  tab.click("Start over")
  tab.reload()
  expect state_of(tab) == "Two players 2:15 stair 2 7"
  tab.click("Teenager")
  expect state_of(tab) == fresh
}

test "looking at a game or its hints doesn't make it the one that was played in last" {
  tab = open_three_steps_up()
  tab.click("Two players")
  play(tab, ["Stretch"])
  tab.click("Teenager")
  tab.click("Hints")
  tab.reload()
  expect state_of(tab) == "Two players 2:15 stair 2 7"
}

test "a page that hadn't replied before the reload makes just one shift" {
  tab = open_game()
  tab.click(css("#move-step"))
  tab.reload()
  expect text_of(tab, ".prompt") == "Something’s shifting…"
  wait(5s)
  expect state_of(tab) == "Teenager 2:15 stair 1 11"
  expect text_of(tab, ".prompt") == "Your move, teenager"
  expect text_of(tab, ".news").starts_with("A silent step to stair 1. The")
}

test "the review has the moves from before a reload, and the ending drops the game" {
  set_time_limit(120s)
  tab = open_game(night: 5)
  play(tab, ["Wait"])
  tab.reload()
  for _ in 0..14 { play(tab, ["Wait"]) }
  expect text_of(tab, ".summary h2") == "Dawn, and still not in bed."
  expect text_of(tab, ".blame") == "Overspent at 1:15" and tab.count(css(".moment")) == 30
  select_bar(tab, 0)
  expect text_of(tab, ".caption").starts_with("1:15, before “Wait”.")
  tab.reload()
  expect state_of(tab) == "Teenager 1:15 the hall 8"
}

test "going back through the history picks up that night's game" {
  tab = open_three_steps_up()
  tab.visit("/#top")
  choose_night(tab, 2)
  tab.back()
  expect state_of(tab) == three_steps_up
}

test "going back within one night shows what another tab has kept, and stops the waiting" {
  first = open_game(night: 3)
  first.click("Two players")
  first.visit("/?night=3#top")
  play(first, ["Wait for the hum"])
  play(open_tab("/?night=3"), ["Cat down"])
  first.back()
  expect state_of(first) == "Two players 1:45 the hall 10"
  expect text_of(first, ".prompt, .waiting") == "Your move, teenager"
}

test "a game that's stored in today's form is picked up" {
  tab = open_game()
  stored = `{"game":{"moves":["stretch"],"has_had_help":false},"recency":9223372036854775807}`
  tab.store(:local, "game/1/both", stored)
  tab.reload()
  expect state_of(tab) == "Two players 2:15 stair 2 7"
  play(tab, ["Cat up", "Step"])
  tab.reload()
  expect state_of(tab) == "Two players 2:30 stair 3 7"
}

test "a damaged game gives way to a fresh one, and leaves the stars and the sound alone" {
  tab = open_game()
  tab.store(:local, "progress", `{"wins":[{"night":1,"as_parent":false,"is_unaided":true}]}`)
  damaged = each(
    `{"game":{"moves":["cat_up","step"],"has_had_help":false},"recency":0}`,
    `{"game":{"moves":["step","fly"],"has_had_help":false},"recency":0}`,
    `{"game":{"moves":["step"]},"recency":0}`,
    `{"game":{"moves":["st`,
  )
  tab.store(:local, "game/1/teenager", damaged)
  tab.reload()
  expect state_of(tab) == fresh and first_stars(tab) == "★★ | ☆☆"
  expect tab.is_visible("Turn the sound on")
  play(tab, ["Stretch"])
  tab.reload()
  expect state_of(tab) == "Teenager 2:15 stair 2 7"
}

test "a line says that the game was picked up, until its player plays on" {
  picked_up = "Picked up where you left off."
  tab = open_game()
  tab.click(css("#move-step"))
  expect not tab.is_visible(picked_up)
  tab.reload()
  wait(5s)
  expect tab.is_visible(picked_up)
  tab.click(each(css("#move-step"), "Take back", "Start over", "Parent"))
  expect not tab.is_visible(picked_up)
}

test "if storage is full, play goes on, and the page says so until a save works" {
  tab = open_game()
  tab.set_storage_full(true)
  play(tab, ["Step", "Step"])
  expect tab.texts(role(:alert)) == ["This game couldn’t be saved."]
  tab.set_storage_full(false)
  play(tab, ["Step"])
  expect tab.count(role(:alert)) == 0
  tab.reload()
  expect state_of(tab) == three_steps_up
}

test "a game that couldn't be saved doesn't come back without its last move or its help" {
  tab = open_three_steps_up()
  tab.set_storage_full(true)
  tab.click(each(css("#move-wait"), "Hints", "Take back"))
  expect tab.count(role(:alert)) == 1
  tab.reload()
  expect state_of(tab) == fresh
}

test "two tabs whose pages reply at the same moment keep both games" {
  (first, second) = (open_game(), open_tab("/"))
  second.click("Parent")
  first.click(css("#move-stretch"))
  let_the_page_reply()
  first.click(css("#move-wait"))
  second.click(css("#move-cat_up"))
  let_the_page_reply()

  third = open_tab("/")
  for (tab, button) in [(first, "Teenager"), (second, "Parent")] {
    third.click(button)
    expect text_of(third, ".sidebar") == text_of(tab, ".sidebar")
  }
}

test "of two tabs in one game, the later change is kept, and neither's climb changes" {
  first = open_three_steps_up()
  second = open_tab("/")
  play(first, ["Step"])
  expect state_of(second) == three_steps_up
  play(second, ["Wait"])
  expect state_of(first) == "Teenager 3:00 stair 4 10"

  // Leaving isn't a change.
  first.click("Two players")
  first.click("Teenager")
  expect state_of(first) == "Teenager 3:00 stair 3 12"
}

test "a tab in which nobody has moved doesn't drop another's game" {
  idle = open_game()
  busy = open_tab("/")
  play(busy, ["Step", "Step", "Step"])
  idle.click("Hints")
  idle.press("u")
  idle.reload()
  expect state_of(idle) == three_steps_up and finish_for_stars(idle) == "★★"
}
