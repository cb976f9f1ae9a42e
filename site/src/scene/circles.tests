// On a touch screen, one of the parent's circles can't be taken for another.
import random
import test_tabs { BrowserTab, css }
import ../helpers { at_each_shift, open_game, phone, play_by_key }

with test_tabs

fn are_circles_apart(tab: BrowserTab) -> Bool {
  if not tab.is_visible(css(".target circle")) { return true }
  middles = tab.bounding_boxes(css(".target circle"))
    .map(box => (box.x + box.width / 2.0, box.y + box.height / 2.0))
  middles.all(((x, y)) => middles.count(other => (other.0 - x).hypot(other.1 - y) < 24.0) == 1)
}

test "on a phone none of the parent's circles can be taken for another" {
  set_time_limit(120s)
  tab = open_game(night: 1, role: "Parent", has_hints: true, screen: phone(has_touch: true))
  expect are_circles_apart(tab)
}

test "on a touch screen of any size, the parent's circles are a fingertip apart or not there" {
  set_time_limit(5m)
  night = each(1, 3, 4)
  tab = open_game(night: night, role: "Two players", screen: phone(has_touch: true))
  var rng = random.new(night)
  at_each_shift(tab, night, () => {
    tab.resize(rng.between(320, 1400), rng.between(390, 1200))
    expect are_circles_apart(tab)
  })
}

// No circles are ever closer than these, of a cat that's one stair above the open door.
test "only the parent's circles are left out, and only where a finger has no room" {
  set_time_limit(5m)
  has_touch = each(true, false)
  tab = open_game(night: 1, role: "Two players", screen: phone(has_touch))
  expect tab.texts(css(".target text")).size == 3
  play_by_key(tab, ["Wait", "Cat down", "Wait", "Lower door", "Wait", "Basket down", "Wait"])
  for (width, height, has_room) in [
    (390, 780, false), (780, 390, false), (768, 1024, false), (806, 1180, false),
    (807, 1180, true), (1024, 768, false), (1280, 800, true),
  ] {
    tab.resize(width, height)
    if has_touch { expect are_circles_apart(tab) }
    expect tab.is_visible(css(".target circle")) == (has_room or not has_touch)
  }
}
