import test_tabs { BrowserTab, css }
import ../helpers { bar, open_lost_climb, picture_of, play, select_bar, text_of }

with test_tabs

// Reads a shape's height above the chart's baseline, in points of quiet.
fn points_at(tab: BrowserTab, index: Int, shape: Str) -> Int {
  y = tab.attribute(css("{bar(index)} {shape}"), "y")?.to_int() else panic("no such shape")
  (112 - y) / 8
}

test "the chart draws the meter and the reserve at every moment" {
  tab = open_lost_climb()
  expect List.filled_by(10, index => points_at(tab, index, ".bar"))
    == [11, 7, 7, 7, 7, 8, 8, 1, 1, 0]
  expect List.filled_by(9, index => points_at(tab, index, ".reserve"))
    == [7, 5, 4, 6, 5, 8, 7, 5, 5]
  expect tab.count(css(".moment.short")) == 3
  expect tab.attribute(css(".overspent"), "d") == "M215 13l-6-10h12z"
}

test "choosing a moment shows the house as it was" {
  tab = open_lost_climb()
  select_bar(tab, 6)
  expect text_of(tab, ".caption")
    == "2:45, before “Stretch to stair 5”. This move overspent: it left 1 where 5 was needed."
  expect text_of(tab, ".level") == "8 of 12 quiet"
  expect text_of(tab, "[aria-current=time] .time") == "2:45"
  expect picture_of(tab).starts_with("The teenager has reached stair 3. The cat is on stair 5,")
  tab.click("Later")
  expect text_of(tab, ".caption").ends_with("The climb was already lost.")
  select_bar(tab, 0)
  expect tab.is_disabled("Earlier") and text_of(tab, ".doorway.open") == "bathroom +2"
}

test "playing on, or starting over, leaves the replay behind" {
  tab = open_lost_climb()
  expect tab.is_disabled("Play on from here")
  select_bar(tab, 4)
  (button, level) = each(("Play on from here", "8"), ("Start over", "12"))
  tab.click(button)
  play(tab, ["Wait"])
  expect text_of(tab, ".level strong") == level and tab.count(css(".chart")) == 0
}

test "hints follow the replay, and a reserve that's just met isn't marked as short" {
  tab = open_lost_climb()
  tab.click("Hints")
  select_bar(tab, 5)
  expect text_of(tab, ".outlook") == "Safe reserve 8 · 0 to spare"
  expect text_of(tab, ".stair-reserve") == "8" and text_of(tab, ".stair-reserve.short") == ""
  tab.click("Later")
  expect text_of(tab, ".stair-reserve") == "7 | 6 | 5"
  expect text_of(tab, ".stair-reserve.short") == "5"
}
