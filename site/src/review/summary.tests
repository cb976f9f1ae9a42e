import test_tabs { css }
import ../helpers { follow_hints, open_game, open_lost_climb, play, text_of }

with test_tabs

test "the review marks the step that overspent, and not the one that was heard" {
  tab = open_lost_climb()
  expect text_of(tab, ".summary h2") == "The light snaps on."
  expect text_of(tab, ".explanation")
    == "At 2:45 the meter held 8. “Stretch to stair 5” overspent: it left 1 where 5 was needed. “Step to stair 4” needed only 7."
  expect text_of(tab, "[aria-current=time] .time") == "3:00" and tab.count(css(".humming")) == 0
  expect text_of(tab, ".blame") == "Overspent at 2:45"
  expect tab.attribute(css(".blame"), "transform") == "translate(408 486)"
}

test "the climb can be won from just before the step that's blamed" {
  tab = open_lost_climb()
  tab.click("Try again from 2:45")
  expect text_of(tab, ".outlook") == "Safe reserve 7 · 1 to spare"
  follow_hints(tab, ".need:not(.short)")
  expect text_of(tab, ".summary h2") == "In bed, and nobody knows."
  expect text_of(tab, ".explanation").ends_with("nothing to blame.")
    and text_of(tab, ".blame") == ""
}

test "waiting all night ends at dawn, and one of the waits is blamed" {
  tab = open_game()
  for _ in 0..12 { play(tab, ["Wait"]) }
  expect text_of(tab, ".summary h2") == "Dawn, and still not in bed."
  expect text_of(tab, ".explanation")
    .contains("held 12. “Wait” overspent: it spent time that couldn’t be spared")
  expect text_of(tab, ".explanation").contains("It left 12, and no meter would have been enough.")
  expect tab.count(css(".blame")) == 1
}

test "a parent who never slips wins, and no step is blamed" {
  tab = open_game()
  tab.click("Parent")
  follow_hints(tab, ".need.short")
  expect text_of(tab, ".explanation") == "The climb was never winnable, so no step is to blame."
  expect text_of(tab, ".blame") == ""
}

test "a parent who slips is shown where, and the page gets to bed" {
  tab = open_game()
  tab.click("Parent")
  follow_hints(tab, ".need:not(.short)")
  expect text_of(tab, ".summary h2") == "In bed, and nobody knows."
  expect text_of(tab, ".explanation").contains("reopened the climb")
    and text_of(tab, ".blame") == ""
  expect tab.count(css(".chart .reopened")) == 1 and tab.count(css(".chart .overspent")) == 0
  tab.click(css(".summary .primary"))
  expect text_of(tab, ".prompt") == "Your move, parent"
    and text_of(tab, ".outlook").ends_with("short")
}

test "of two steps that overspent, both are marked and the later is explained" {
  tab = open_lost_climb()
  tab.click("Take back")
  tab.click("Take back")

  // With the basket out of the way, the one point that's left is enough, until it's spent.
  play(tab, ["Basket down", "Stretch"])
  expect text_of(tab, ".blame") == "Overspent at 2:45 | Overspent at 3:00"
  expect text_of(tab, ".explanation").starts_with("At 3:00 the meter held 1. “Stretch to stair 7”")
}

test "of two moves that overspent on one stair, neither's label hides the other's" {
  set_time_limit(120s)
  tab = open_game(night: 6, role: "Two players")
  play(tab, ["Step", "Basket down", "Wait", "Cat down", "Stretch", "Basket up", "Stretch"])
  expect tab.count(css(".blame")) == 2 and text_of(tab, ".blame text") == "Overspent 2 times"
  labels = tab.bounding_boxes(css(".blame rect"))
  expect labels.count(label => label.overlaps(labels[0])) == 1
}
