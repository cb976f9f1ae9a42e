import test_tabs { BrowserTab, css }
import ./helpers { open_game, play, state_of, text_of }

with test_tabs

// Reads the meter and its heading, as in "7 Fast asleep".
fn sleep_of(tab: BrowserTab) -> Text {
  "{text_of(tab, ".level strong")} {text_of(tab, ".meter h2")}"
}

// README.md walks through this game.
test "the first game has the right meter, heading and word after each move, and wins two stars" {
  tab = open_game()
  for (move, sleep, word) in [
    ("Step", "11 Dead to the world", "tiptoe"),
    ("Step", "11 Dead to the world", "tiptoe"),
    ("Step", "11 Dead to the world", "tiptoe"),
    ("Step", "10 Dead to the world", "creak"),
    ("Step", "7 Fast asleep", "CREEEAK"),
    ("Stretch", "5 Sleeping lightly", "creak"),
    ("Step", "3 One eye open", "MRAOW!"),
    ("Stretch", "0 One eye open", "CREEEAK"),
    ("Wait", "1 One eye open", "shhh…"),
    ("Stretch", "0 One eye open", "creak"),
  ] {
    play(tab, [move])
    expect sleep_of(tab) == sleep and text_of(tab, ".outburst") == word
  }

  expect state_of(tab) == "Teenager 4:30 stair 12 0"
  expect text_of(tab, ".summary h2") == "In bed, and nobody knows."
  expect text_of(tab, ".award") == "★★ You won without any help."
}

test "a step onto the cat that the hum covers costs nothing, and gets just a mew" {
  tab = open_game(night: 6, role: "Two players", moves: ["Step", "Cat down"])
  expect text_of(tab, "#move-step small") == "Stair 2: creak 0 + cat 3 − hum 3"
  before = text_of(tab, ".level")
  play(tab, ["Step"])
  expect text_of(tab, ".level") == before and text_of(tab, ".outburst") == "mew"
}

test "the house sleeps lightly from 6 down to 4, and is wide awake once it's woken" {
  tab = open_game(night: 6)
  expect sleep_of(tab) == "6 Sleeping lightly"
  play(tab, ["Stretch", "Stretch"])
  expect sleep_of(tab) == "4 Sleeping lightly"
  play(tab, ["Stretch"])
  expect sleep_of(tab) == "0 Wide awake" and text_of(tab, ".summary h2") == "The light snaps on."
}

test "at dawn the house is up with the sun, even on a full meter" {
  tab = open_game()
  for _ in 0..12 { play(tab, ["Wait"]) }
  expect sleep_of(tab) == "12 Up with the sun" and state_of(tab) == "Teenager 5:00 the hall 12"
}

test "a stretch from stair 11 says why it's refused, and bed on the stroke of 5:00 is a win" {
  tab = open_game(night: 4, moves: ["Stretch", "Stretch", "Stretch", "Stretch", "Stretch"])
  play(tab, ["Wait", "Wait", "Wait", "Step"])
  expect state_of(tab).starts_with("Teenager 4:30 stair 11 ")
  expect tab.is_disabled(css("#move-stretch"))
  expect text_of(tab, "#move-stretch small") == "Only one stair is left"
  play(tab, ["Wait", "Step"])
  expect state_of(tab) == "Teenager 5:00 stair 12 3"
  expect text_of(tab, ".award") == "★★ You won without any help."
}
