import random
import test_tabs { BrowserTab, css, wait }
import ./helpers {
  Screen, laptop, let_the_page_reply, open_game, open_given_up, phone, play, text_of,
}

with test_tabs

fn expect_in_view(tab: BrowserTab, selector: Str, window_height: Int) {
  box = tab.bounding_box(css(selector))
  expect box.y >= 0.0 and box.y + box.height <= F64(window_height)
}

fn expect_no_scrolling(tab: BrowserTab) {
  for selector in [".page", ".toolbar .tools", ".toolbar small"] {
    expect_in_view(tab, selector, 800)
  }
}

test "at 1280 by 800 the tools and the line about Hints fit, in play, in the review and in a line" {
  set_time_limit(5m)
  (night, role) = (each(1, 5, 6, 9999), each("Teenager", "Parent"))
  tab = open_game(night: night, role: role, has_hints: true, screen: laptop())
  while not tab.is_visible("Give up") {
    expect_no_scrolling(tab)
    losing = if role == "Teenager" { ".need.short" } else { ".need:not(.short)" }
    wanted = tab.texts(css("[id^=move-]:has({losing}):not(:has(.ruinous)) .name"))
    legal = tab.texts(css("[id^=move-]:has(.need) .name"))
    play(tab, [wanted.last() else legal[legal.size - 1]])
  }

  for button in ["Give up", "Show why", "Later"] {
    expect_no_scrolling(tab)
    tab.click(button)
  }
}

// Moves are made by key, since a click would scroll its button into view.
test "on a phone Give up is in view whenever it's offered, to either side" {
  set_time_limit(5m)
  (role, night, keys) = each(("Teenager", 5, "3"), ("Parent", 6, "1"), ("Two players", 1, "1"))
  tab = open_game(night: night, role: role, screen: phone(each(false, true)))
  tab.press(keys)
  let_the_page_reply()
  for _ in 0..2 {
    expect_in_view(tab, ".give-up", 780)
    expect_in_view(tab, ".masthead", 780)
    tab.press("h")
  }
}

// The last game ends with the longest sum that a stretch can have.
test "the teenager's four buttons are in view with Hints on, and the tools don't cover them" {
  set_time_limit(5m)
  screen = each(phone(has_touch: false), phone(has_touch: true), laptop())
  (night, keys) = each((1, ""), (5, "31"), (9999, "11"), (3, "2325"))
  tab = open_game(night: night, role: "Two players", has_hints: true, screen: screen)
  for key in keys.chars { tab.press("{key}") }

  expect tab.count(css(".move")) == 4 and not tab.overflows_horizontally(css("html"))
  for selector in [".masthead", ".moves", ".toolbar .tools"] {
    expect_in_view(tab, selector, screen.height)
  }

  expect not tab.bounding_box(css(".moves")).overlaps(tab.bounding_box(css(".toolbar .tools")))
}

// The tools are stuck to the bottom of the window, and cover whatever is under them.
fn expect_shifts_above_the_tools(tab: BrowserTab) {
  (buttons, tools) = (tab.bounding_boxes(css(".move")), tab.bounding_box(css(".toolbar .tools")))
  expect buttons.size == 6 and buttons.all(button => button.y + button.height <= tools.y)
  for selector in [".masthead", ".toolbar .tools"] { expect_in_view(tab, selector, 780) }
}

fn are_circles_apart(tab: BrowserTab) -> Bool {
  if not tab.is_visible(css(".target circle")) { return true }
  middles = tab.bounding_boxes(css(".target circle"))
    .map(box => (box.x + box.width / 2.0, box.y + box.height / 2.0))
  middles.all(((x, y)) => middles.count(other => (other.0 - x).hypot(other.1 - y) < 24.0) == 1)
}

test "on a phone the parent's six buttons are in view with Hints on" {
  set_time_limit(120s)
  tab = open_game(night: 1, role: "Parent", has_hints: true, screen: phone(has_touch: true))
  expect_shifts_above_the_tools(tab)
}

test "on a phone none of the parent's circles can be taken for another" {
  set_time_limit(120s)
  tab = open_game(night: 1, role: "Parent", has_hints: true, screen: phone(has_touch: true))
  expect are_circles_apart(tab)
}

// Presses number keys at random, and looks at each of the parent's turns.
fn at_each_shift(tab: BrowserTab, seed: Int, look: fn()) {
  var rng = random.new(seed), looks = 0
  while not tab.is_visible(css(".summary")) {
    if tab.is_visible("Your move, parent") {
      look()
      looks += 1
    }

    tab.press("{1 + rng.below(6)}")
  }

  expect looks > 0
}

test "on a phone the parent's six buttons are in view all night, whatever they have to say" {
  set_time_limit(5m)
  (night, has_touch) = each((2, true), (5, true), (9999, true), (6, false))
  tab = open_game(night: night, role: "Two players", has_hints: true, screen: phone(has_touch))
  at_each_shift(tab, night, () => expect_shifts_above_the_tools(tab))
}

test "on a touch screen of any size, the parent's circles are a fingertip apart or not there" {
  set_time_limit(5m)
  night = each(1, 3, 4)
  tab = open_game(night: night, role: "Two players", screen: phone(has_touch: true))
  var rng = random.new(night)
  at_each_shift(tab, night, () => {
    tab.resize(rng.between(320, 1400), rng.between(390, 1200))
    expect are_circles_apart(tab)
  })
}

// No circles are ever closer than these, of a cat that's one stair above the open door.
test "only the parent's circles are left out, and only where a finger has no room" {
  set_time_limit(5m)
  has_touch = each(true, false)
  tab = open_game(night: 1, role: "Two players", screen: phone(has_touch))
  expect tab.texts(css(".target text")).size == 3
  for key in "3135333".chars { tab.press("{key}") }
  for (width, height, has_room) in [
    (390, 780, false), (780, 390, false), (768, 1024, false), (806, 1180, false),
    (807, 1180, true), (1024, 768, false), (1280, 800, true),
  ] {
    tab.resize(width, height)
    if has_touch { expect are_circles_apart(tab) }
    expect tab.is_visible(css(".target circle")) == (has_room or not has_touch)
  }
}

test "no shift's name wraps, or runs out of its button" {
  set_time_limit(120s)
  tab = open_game(night: 1, role: "Parent")
  tab.click("Hints")
  tab.resize(each(1280, 1024, 360), 800)
  (name, button) =
    (tab.bounding_box(css("#move-basket_down .name")), tab.bounding_box(css("#move-basket_down")))
  expect name.height == tab.bounding_box(css("#move-cat_up .name")).height
  expect name.x + name.width < button.x + button.width
}

test "on a phone the timeline shows the whole hours, each over its own turn" {
  set_time_limit(120s)
  tab = open_game(night: 5)
  tab.resize(390, 760)
  turns = tab.bounding_boxes(css(".timeline li"))
  var shown = List<Text>()
  for index, box in tab.bounding_boxes(css(".timeline .time")) {
    if box.width <= 1.0 { continue }
    shown.push(tab.texts(css(".timeline .time"))[index])
    expect turns[index].x < box.x + box.width / 2.0 < turns[index].x + turns[index].width
  }

  expect shown == ["2:00", "3:00", "4:00", "5:00"]
}

test "on a phone the picture and the chosen move stay in view all through a line" {
  set_time_limit(5m)
  (width, height) = each((390, 760), (360, 600), (844, 390))
  tab = open_given_up(5, "Teenager", ["Wait"])
  tab.resize(width, height)
  tab.click("Show why")
  tab.click("Later")
  later = tab.bounding_box("Later")
  for _ in 1..27 {
    tab.click("Later")
    for selector in [".stage", "[aria-current=step]"] { expect_in_view(tab, selector, height) }
    expect not tab.bounding_box(css(".stage"))
      .overlaps(tab.bounding_box(css("[aria-current=step]")))
    expect tab.bounding_box("Later") == later
  }

  expect not tab.overflows_horizontally(css("html"))
}

// Clicks four times on the point where the middle of the button is at first.
fn click_on_the_spot(tab: BrowserTab, button: Str) {
  tab.hover(button)
  for _ in 0..4 {
    tab.pointer_down()
    tab.pointer_up()
    wait(1s)
  }
}

test "Earlier and Later can be clicked again and again without moving the pointer" {
  set_time_limit(5m)
  screen = each(laptop(), phone(has_touch: false), phone(has_touch: true))
  tab = open_game(night: 1, screen: screen)
  for key in "1111121242".chars {
    tab.press("{key}")
    let_the_page_reply()
  }

  click_on_the_spot(tab, "Earlier")
  expect text_of(tab, ".caption").starts_with("4:00, before “Cat to stair 11”")
  click_on_the_spot(tab, "Later")
  expect text_of(tab, ".caption").starts_with("Pick a bar")
}

// It starts at the foot of the page, where anything that got shorter would scroll the rest.
fn expect_arrows_to_stay_put(tab: BrowserTab, button: Str, key: Str) {
  tab.scroll_by(button, 0.0, 5000.0)
  wait(1s)
  tab.hover(button)
  places = ["Earlier", "Later", css(".page")].map(target => tab.bounding_box(target))
  while not tab.is_disabled(button) {
    tab.press(key)
    expect ["Earlier", "Later", css(".page")].map(target => tab.bounding_box(target)) == places
  }
}

// Missing the first hum of night 5 is a slip that has one of the longest captions.
test "Earlier and Later stay put at every moment of a replay or a line, in any window" {
  set_time_limit(10m)
  screen = each(laptop(), Screen { width: 900, height: 500 }, phone(has_touch: true), Screen {
    width: 320,
    height: 640,
    has_touch: true,
  })

  (night, opening, has_hints) = each((5, "31", true), (2, "1", false), (6, "", true))
  tab = open_game(night: night, role: "Two players", has_hints: has_hints, screen: screen)
  for key in opening.chars { tab.press("{key}") }
  at_each_shift(tab, screen.width + night, () => {})

  expect_arrows_to_stay_put(tab, "Earlier", "left")
  expect_arrows_to_stay_put(tab, "Later", "right")
  if not tab.is_visible(css("#why-last-word")) { return }
  tab.click(css("#why-last-word"))
  expect_arrows_to_stay_put(tab, "Later", "right")
  expect_arrows_to_stay_put(tab, "Earlier", "left")
}
