import test_tabs { BrowserTab, css }
import ../helpers { at_stair, expect_clear_reserves, open_game, play, select_bar, text_of }
import ../player { Player }

with test_tabs

// Reads each number under a stair, as in "2: green 10". The hall is 0.
fn stair_numbers(tab: BrowserTab) -> List<Text> {
  var found = List<Text>()
  for stair in 0..=12 {
    badge = ".stair-reserve{at_stair(stair)}"
    color = if tab.count(css("{badge}.short")) == 0 { "green" } else { "red" }
    for number in tab.texts(css(badge)) { found.push("{stair}: {color} {number}") }
  }

  found
}

test "a stair has no number until it's within reach, and then the number comes true" {
  tab = open_game(night: 4, role: "Two players", has_hints: true)
  expect stair_numbers(tab) == ["0: green 10", "1: red ×", "2: green 10"]
  play(tab, ["Stretch"])
  expect stair_numbers(tab) == ["2: green 10"]
  play(tab, ["Cat down"])
  expect stair_numbers(tab) == ["2: green 10", "3: red ×", "4: green 9"]
  play(tab, ["Step"])
  expect text_of(tab, ".outlook") == "No reserve is safe from here."
}

test "a stair that has the basket has no number" {
  tab = open_game(night: 6, role: "Two players", has_hints: true)
  play(tab, ["Stretch", "Cat up"])
  expect stair_numbers(tab) == ["2: green 5", "4: green 5"]
}

test "the names of the stairs that have numbers can be read" {
  set_time_limit(120s)
  tab = open_game(night: 4, role: "Two players", has_hints: true)
  play(tab, ["Stretch", "Cat down"])
  badges = tab.bounding_boxes(css(".stair-reserve rect"))
  for stair in 2..=4 {
    name = tab.bounding_box(css(".stair-number", text: "stair {stair}"))
    expect not badges.any(badge => badge.overlaps(name))
  }
}

test "a reserve covers nothing, under any stair and on a phone too" {
  set_time_limit(120s)
  tab = open_game(night: 1, role: "Two players", has_hints: true)
  tab.resize(each(1280, 390), 800)
  var stairs_seen = Set<Text>()
  for turn in [
    ["Step", "Cat up"], ["Stretch", "Lower door"], ["Stretch", "Basket down"],
    ["Stretch", "Cat down"], ["Stretch", "Lower door"], ["Wait", "Cat down"],
  ] {
    expect_clear_reserves(tab)
    for number in stair_numbers(tab) { stairs_seen.add(number.cut(':').0) }
    play(tab, turn)
  }

  expect stairs_seen.size == 12
}

test "the label for overspending in the hall doesn't hide a reserve in the replay" {
  set_time_limit(120s)
  tab = open_game(night: 6, role: "Two players", has_hints: true)
  play(tab, ["Wait", "Cat down", "Step", "Lower door", "Step", "Cat up", "Stretch"])
  select_bar(tab, 0)
  expect text_of(tab, ".blame") == "Overspent at 2:00"
  expect_clear_reserves(tab)
}

test "the hall's frame, pointer and label are clear of every number and name, on a phone too" {
  set_time_limit(120s)
  tab = open_game(night: 6, role: "Two players", has_hints: true)
  tab.resize(each(1280, 390), 800)
  play(tab, ["Wait", "Lower door"])
  tab.click("Give up")
  select_bar(tab, 0)
  for _ in 0..3 {
    marks = tab.bounding_boxes(css(".blame .frame, .blame .pointer, .blame rect"))
    words = tab.bounding_boxes(css(".stair-reserve, .stair-number, .board text, .doorway text"))
    expect marks.size == 3 and tab.count(css(".stair-reserve")) > 0
    expect not marks.any(mark => words.any(word => word.overlaps(mark)))
    tab.press("right")
  }
}

test "however often the teenager overspends, each label is in the picture and clear of the rest" {
  set_time_limit(10m)
  seed = each(0..12)
  var player = Player(1 + seed % 6, :both, seed)
  picture = player.tab.bounding_box(css(".scene"))
  while not player.model.now().is_over() { player.blunder() }
  player.model.expect_shown(player.tab)

  labels = player.tab.bounding_boxes(css(".blame rect"))
  for label in labels {
    expect labels.count(other => other.overlaps(label)) == 1
    expect picture.x <= label.x and label.x + label.width <= picture.x + picture.width
    expect picture.y <= label.y and label.y + label.height <= picture.y + picture.height
  }

  player.toggle_hints()
  for _ in player.model.moves {
    player.tab.press("left")
    expect_clear_reserves(player.tab)
  }
}
