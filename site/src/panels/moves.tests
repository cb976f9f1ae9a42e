// The buttons for a turn have room, and are in view.
import test_tabs { BrowserTab, css }
import ../helpers { at_each_shift, expect_in_view, laptop, open_game, phone, play_by_key }

with test_tabs

// The last game ends with the longest sum that a stretch can have.
test "the teenager's four buttons are in view with Hints on, and the tools don't cover them" {
  set_time_limit(5m)
  screen = each(phone(has_touch: false), phone(has_touch: true), laptop())
  (night, moves): (Int, List<Str>) = each(
    (1, []),
    (5, ["Wait", "Cat down"]),
    (9999, ["Step", "Cat down"]),
    (3, ["Stretch", "Basket down", "Stretch", "Lower door"]),
  )
  tab = open_game(night: night, role: "Two players", has_hints: true, screen: screen)
  play_by_key(tab, moves)

  expect tab.count(css(".move")) == 4 and not tab.overflows_horizontally(css("html"))
  for selector in [".masthead", ".moves", ".toolbar .tools"] {
    expect_in_view(tab, selector, screen.height)
  }

  expect not tab.bounding_box(css(".moves")).overlaps(tab.bounding_box(css(".toolbar .tools")))
}

// The tools are stuck to the bottom of the window, and cover whatever is under them.
fn expect_shifts_above_the_tools(tab: BrowserTab) {
  (buttons, tools) = (tab.bounding_boxes(css(".move")), tab.bounding_box(css(".toolbar .tools")))
  expect buttons.size == 6 and buttons.all(button => button.y + button.height <= tools.y)
  for selector in [".masthead", ".toolbar .tools"] { expect_in_view(tab, selector, 780) }
}

test "on a phone the parent's six buttons are in view with Hints on" {
  set_time_limit(120s)
  tab = open_game(night: 1, role: "Parent", has_hints: true, screen: phone(has_touch: true))
  expect_shifts_above_the_tools(tab)
}

test "on a phone the parent's six buttons are in view all night, whatever they have to say" {
  set_time_limit(5m)
  (night, has_touch) = each((2, true), (5, true), (9999, true), (6, false))
  tab = open_game(night: night, role: "Two players", has_hints: true, screen: phone(has_touch))
  at_each_shift(tab, night, () => expect_shifts_above_the_tools(tab))
}

test "no shift's name wraps, or runs out of its button" {
  set_time_limit(120s)
  tab = open_game(night: 1, role: "Parent")
  tab.click("Hints")
  tab.resize(each(1280, 1024, 360), 800)
  (name, button) =
    (tab.bounding_box(css("#move-basket_down .name")), tab.bounding_box(css("#move-basket_down")))
  expect name.height == tab.bounding_box(css("#move-cat_up .name")).height
  expect name.x + name.width < button.x + button.width
}
