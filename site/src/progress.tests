import test_tabs { css, open_tab, role }
import ./helpers { first_night_win, first_stars, open_game, play, text_of }

with test_tabs

test "reviewing a win with hints doesn't change the stars that it announces" {
  tab = open_game(moves: first_night_win)
  for button in ["Hints", "Earlier", "Hints"] {
    tab.click(button)
    expect text_of(tab, ".award") == "★★ You won without any help."
  }

  expect first_stars(tab) == "★★ | ☆☆"
}

test "a later win with help announces its one star, and the two are kept" {
  tab = open_game(moves: first_night_win)
  tab.click("Take back")
  play(tab, ["Stretch"])
  expect text_of(tab, ".award") == "★☆ You won with help, and keep your two stars from before."
  expect first_stars(tab) == "★★ | ☆☆"
}

test "two tabs that play at the same time both keep their stars" {
  teenager = open_game()
  parent = open_tab("/")
  parent.click("Parent")
  parent.click("Hints")
  play(teenager, first_night_win[..9])
  teenager.click(css("#move-stretch"))
  while parent.count(css(".summary")) == 0 {
    play(parent, [parent.texts(css(".move:has(.need.short) .name"))[0]])
  }

  expect first_stars(teenager) == "★★ | ★☆" and first_stars(parent) == "★★ | ★☆"
}

test "if the stars can't be saved, the page says so" {
  tab = open_game()
  tab.set_storage_full(true)
  play(tab, first_night_win)
  expect tab.has_text(role(:alert), "couldn't be saved")
}

test "stars that an earlier version saved are still there" {
  tab = open_game()
  tab.store(:local, "progress", `{"wins":[{"night":1,"as_parent":true,"is_unaided":true}]}`)
  tab.reload()
  expect first_stars(tab) == "☆☆ | ★★"
}

test "hints before the first move cost a star, unless a reload has forgotten them" {
  (reloads, stars) = each((false, "★☆"), (true, "★★"))
  tab = open_game()
  for _ in 0..2 { tab.click("Hints") }
  if reloads { tab.reload() }
  play(tab, first_night_win)
  expect text_of(tab, ".award").starts_with(stars) and first_stars(tab) == "{stars} | ☆☆"
}
