import json
import random
import test_tabs { css, open_tab, wait }
import ../helpers { choose_night, first_stars, follow_hints, open_game, play, text_of }
import ../rules/stars { Progress, Win }

with test_tabs

test "choosing a night starts it, and the address leads back to it" {
  tab = open_game()
  tab.click("Nights")
  tab.click(css(".night strong", text: "3. The last bus"))
  expect tab.count(css("dialog")) == 0 and tab.address() == "/?night=3"
  tab.reload()
  expect tab.texts(css(".board")).join(" ") == "4 2 0 2 0 2 1 3 3 1 0 1"
  expect text_of(tab, ".outlook") == "Safe reserve 7 · 2 to spare"
}

test "choosing the night that's under way keeps the game" {
  tab = open_game()
  play(tab, ["Stretch"])
  choose_night(tab, 1)
  expect text_of(tab, ".level") == "7 of 12 quiet"
}

test "a friend who follows the link gets the same invented night" {
  tab = open_tab("/")
  tab.click("Nights")
  tab.click("Some other night")
  expect text_of(tab, ".outlook").ends_with("· 2 to spare")
  expect open_tab(tab.address(), browser: "friend").screen() == tab.screen()
}

test "an address that names no night opens the first" {
  tab = open_tab("/?night={each("0", "-3", "10000", "soon", "")}")
  expect text_of(tab, ".tonight h2") == "Night 1 · The movie ran late"
}

test "a win with hints earns one star, and the same moves without them earn two" {
  set_time_limit(120s)
  tab = open_game()
  moves = follow_hints(tab, ".need:not(.short)")
  expect first_stars(tab) == "★☆ | ☆☆"

  tab.click("Start over")
  play(tab, ["Wait"])
  tab.click("Take back")
  play(tab, moves.map(move => move[..]))
  expect first_stars(tab) == "★☆ | ☆☆"

  tab.click("Start over")
  play(tab, moves.map(move => move[..]))
  expect text_of(tab, ".award") == "★★ You won without any help."
  tab.click("Next night")
  tab.reload()
  expect text_of(tab, ".tonight h2") == "Night 2 · Band practice"
  expect first_stars(tab) == "★★ | ☆☆"
}

test "watching and losing earn nothing, and the parent has stars of their own" {
  set_time_limit(120s)
  tab = open_game()
  tab.click("Watch")
  wait(30s)
  tab.click("Parent")
  follow_hints(tab, ".need:not(.short)")
  expect first_stars(tab) == "☆☆ | ☆☆"
  tab.click("Start over")
  follow_hints(tab, ".need.short")
  expect first_stars(tab) == "☆☆ | ★☆"
}

test "the star for a made-up night can be seen again, and leads back to it" {
  set_time_limit(120s)
  tab = open_game(night: 500)
  follow_hints(tab, ".need:not(.short)")
  tab.visit("/")
  tab.click("Nights")
  expect text_of(tab, ".night:nth-child(7) .stars") == "★☆ | ☆☆"
  tab.click(css(".night strong", text: "Night 500"))
  expect tab.address() == "/?night=500"
}

test "the picker shows the best of whatever wins are saved, in order and once for each night" (
  saved: List<(NightNumber, Bool, Bool)>,
) {
  set_time_limit(10m)
  wins = saved.map(((night, as_parent, is_unaided)) => Win { night, as_parent, is_unaided })
  tab = open_game()
  tab.store(:local, "progress", json.encode(Progress { wins }))
  tab.click("Nights")

  var numbers = List<Text>(), shown = List<Text>()
  for number in 1..=last_night {
    if number > 6 and not wins.any(win => win.night == number) { continue }
    if number > 6 { numbers.push("Night {number}") }
    for as_parent in [false, true] {
      own = wins.filter(win => win.night == number and win.as_parent == as_parent)
      shown.push(
        if own.any(win => win.is_unaided) { "★★" } else if own.is_empty() { "☆☆" } else { "★☆" }
      )
    }
  }

  expect tab.texts(css(".night .stars")) == shown
  expect tab.texts(css(".night strong"))[6..] == numbers
}

test "going back to an earlier address opens the night that it names" {
  tab = open_game(night: 3)
  tab.visit("/?night=3#top")
  choose_night(tab, 2)
  tab.back()
  expect tab.address() == "/?night=3"
  expect text_of(tab, ".tonight h2") == "Night 3 · The last bus"
}

test "the address names the night on show, however one moves through the history" {
  set_time_limit(120s)
  var rng = random.new(each(0..4))
  tab = open_game()
  var place = 0, entries = 1
  for count in 0..16 {
    match rng.below(4) {
      0 if place > 0 => {
        tab.back()
        place -= 1
      }
      1 if place + 1 < entries => {
        tab.forward()
        place += 1
      }
      2 => {
        tab.visit("{tab.address().cut('#').0}#{count}")
        place += 1
        entries = place + 1
      }
      else => { choose_night(tab, 1 + rng.below(6)) }
    }

    number = tab.address().cut('#').0.cut('=').1?.to_int() else 1
    expect text_of(tab, ".tonight h2").starts_with("Night {number} ·")
  }
}
