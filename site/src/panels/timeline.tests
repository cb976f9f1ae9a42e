import test_tabs { css }
import ../helpers { open_game }

with test_tabs

test "on a phone the timeline shows the whole hours, each over its own turn" {
  set_time_limit(120s)
  tab = open_game(night: 5)
  tab.resize(390, 760)
  turns = tab.bounding_boxes(css(".timeline li"))
  var shown = List<Text>()
  for index, box in tab.bounding_boxes(css(".timeline .time")) {
    if box.width <= 1.0 { continue }
    shown.push(tab.texts(css(".timeline .time"))[index])
    expect turns[index].x < box.x + box.width / 2.0 < turns[index].x + turns[index].width
  }

  expect shown == ["2:00", "3:00", "4:00", "5:00"]
}
