// Earlier and Later stay under the pointer while they step through a replay or a line.
import random
import test_tabs { BrowserTab, css, wait }
import ../helpers {
  Screen, first_night_win, has_ended, laptop, open_game, phone, play_by_key, press_any_move,
  text_of,
}

with test_tabs

// Clicks four times on the point where the middle of the button is at first.
fn click_on_the_spot(tab: BrowserTab, button: Str) {
  tab.hover(button)
  for _ in 0..4 {
    tab.pointer_down()
    tab.pointer_up()
    wait(1s)
  }
}

test "Earlier and Later can be clicked again and again without moving the pointer" {
  set_time_limit(5m)
  screen = each(laptop(), phone(has_touch: false), phone(has_touch: true))
  tab = open_game(night: 1, screen: screen)
  play_by_key(tab, first_night_win[..8])
  play_by_key(tab, ["Wait for the hum", "Stretch"])

  click_on_the_spot(tab, "Earlier")
  expect text_of(tab, ".caption").starts_with("4:00, before “Cat to stair 11”")
  click_on_the_spot(tab, "Later")
  expect text_of(tab, ".caption").starts_with("Pick a bar")
}

// It starts at the foot of the page, where anything that got shorter would scroll the rest.
fn expect_arrows_to_stay_put(tab: BrowserTab, button: Str, key: Str) {
  tab.scroll_by(button, 0.0, 5000.0)
  wait(1s)
  tab.hover(button)
  places = ["Earlier", "Later", css(".page")].map(target => tab.bounding_box(target))
  while not tab.is_disabled(button) {
    tab.press(key)
    expect ["Earlier", "Later", css(".page")].map(target => tab.bounding_box(target)) == places
  }
}

// Missing the first hum of night 5 is a slip that has one of the longest captions.
test "Earlier and Later stay put at every moment of a replay or a line, in any window" {
  set_time_limit(10m)
  screen = each(laptop(), Screen { width: 900, height: 500 }, phone(has_touch: true), Screen {
    width: 320,
    height: 640,
    has_touch: true,
  })

  (night, opening, has_hints): (Int, List<Str>, Bool) =
    each((5, ["Wait", "Cat down"], true), (2, ["Step"], false), (6, [], true))
  tab = open_game(night: night, role: "Two players", has_hints: has_hints, screen: screen)
  play_by_key(tab, opening)
  var rng = random.new(screen.width + night)
  while not has_ended(tab) { press_any_move(tab, edit rng) }
  expect tab.count(css(".moment")) > opening.size + 2

  expect_arrows_to_stay_put(tab, "Earlier", "left")
  expect_arrows_to_stay_put(tab, "Later", "right")
  if not tab.is_visible(css("#why-last-word")) { return }
  tab.click(css("#why-last-word"))
  expect_arrows_to_stay_put(tab, "Later", "right")
  expect_arrows_to_stay_put(tab, "Earlier", "left")
}
