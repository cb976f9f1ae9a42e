// The tools under the picture, and so Give up, are in view without scrolling.
import test_tabs { BrowserTab, css }
import ./helpers { expect_in_view, laptop, open_game, phone, play, play_by_key }

with test_tabs

fn expect_no_scrolling(tab: BrowserTab) {
  for selector in [".page", ".toolbar .tools", ".toolbar small"] {
    expect_in_view(tab, selector, 800)
  }
}

test "at 1280 by 800 the tools and the line about Hints fit, in play, in the review and in a line" {
  set_time_limit(5m)
  (night, role) = (each(1, 5, 6, 9999), each("Teenager", "Parent"))
  tab = open_game(night: night, role: role, has_hints: true, screen: laptop())
  while not tab.is_visible("Give up") {
    expect_no_scrolling(tab)
    losing = if role == "Teenager" { ".need.short" } else { ".need:not(.short)" }
    wanted = tab.texts(css("[id^=move-]:has({losing}):not(:has(.ruinous)) .name"))
    legal = tab.texts(css("[id^=move-]:has(.need) .name"))
    play(tab, [wanted.last() else legal[legal.size - 1]])
  }

  for button in ["Give up", "Show why", "Later"] {
    expect_no_scrolling(tab)
    tab.click(button)
  }
}

test "on a phone Give up is in view whenever it's offered, to either side" {
  set_time_limit(5m)
  (role, night, move) =
    each(("Teenager", 5, "Wait"), ("Parent", 6, "Cat down"), ("Two players", 1, "Step"))
  tab = open_game(night: night, role: role, screen: phone(each(false, true)))
  play_by_key(tab, [move])
  for _ in 0..2 {
    expect_in_view(tab, ".give-up", 780)
    expect_in_view(tab, ".masthead", 780)
    tab.press("h")
  }
}
