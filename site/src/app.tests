import test_tabs { css, open_tab, wait }
import ./helpers { at_stair, open_game, play, text_of }

with test_tabs

test "the staircase shows each board's creak, and where everything is" {
  tab = open_game()
  expect tab.texts(css(".board")).join(" ") == "0 3 1 1 1 0 2 2 1 0 0 3"
  expect tab.texts(css(".doorway")) == ["kitchen", "study", "bathroom +2"]
  expect tab.attribute(css(".figure.teenager"), "style") == "translate: 88px 676px;"
  expect tab.attribute(css(".figure.basket"), "style") == "translate: 472px 448px;"
  expect tab.attribute(css(".figure.cat"), "style") == "translate: 600px 372px;"
}

test "the meter shows the quiet and the safe reserve" {
  tab = open_game()
  expect text_of(tab, ".level") == "11 of 12 quiet"
  expect text_of(tab, ".outlook") == "Safe reserve 7 · 4 to spare"
  expect tab.count(css(".pip.full")) == 11 and tab.count(css(".pip.needed")) == 7
  tab.click("Parent")
  expect text_of(tab, ".outlook") == "Safe reserve 7 · 5 short"
}

test "the timeline says when the refrigerator will hum, and then it does" {
  tab = open_game()
  expect text_of(tab, ".hum .time") == "2:15 | 2:30 | 3:15 | 3:30 | 4:15 | 4:30"
  expect text_of(tab, "[aria-current=time] .time") == "2:00"
  expect tab.count(css(".fridge.humming")) == 0
  play(tab, ["Wait"])
  expect text_of(tab, "[aria-current=time] .time") == "2:15"
  expect text_of(tab, ".countdown") == "11 turns to dawn"
  expect tab.count(css(".fridge.humming")) == 1
}

test "a button gives its price and the reasons, and the meter moves by that much" {
  tab = open_game(role: "Two players")
  expect text_of(tab, ".price") == "0 | −4 | +1 | +1"
  play(tab, ["Stretch", "Cat down", "Step", "Lower door", "Wait", "Cat down"])
  expect text_of(tab, ".level") == "8 of 12 quiet"
  expect text_of(tab, "#move-stretch small") == "Stair 5: creak 1 + stretch 1 + cat 3 + door 2"
  expect text_of(tab, ".price") == "−1 | −7 | +1 | +2"
  play(tab, ["Stretch"])
  expect text_of(tab, ".level") == "1 of 12 quiet"
  expect text_of(tab, ".news") == "The cat pads to stair 5. A stretch to stair 5 costs 7."
}

test "waiting on a full meter gains nothing, and says so" {
  tab = open_game()
  play(tab, ["Wait"])
  expect text_of(tab, "#move-wait .price") == "0"
  play(tab, ["Wait"])
  expect text_of(tab, ".level") == "12 of 12 quiet"
}

test "a move that isn't legal says why" {
  tab = open_game(role: "Two players")
  play(tab, ["Step", "Basket down", "Stretch"])
  expect tab.texts(css(".move small")) == [
    "To stair 7", "To stair 9", "Shifted last turn", "Shifted last turn", "Open the study",
    "Nowhere to go",
  ]
  play(tab, ["Cat up"])
  expect text_of(tab, "#move-stretch small") == "The basket is there"
  expect tab.is_disabled(css("#move-stretch"))
}

test "the page replies once, and not at all to a move from before starting over" {
  tab = open_game()
  tab.click(css("#move-stretch"))
  expect text_of(tab, ".prompt") == "Something’s shifting…" and tab.is_disabled(css("#move-step"))
  wait(5s)
  expect text_of(tab, ".prompt") == "Your move, teenager"
  expect text_of(tab, ".countdown") == "11 turns to dawn"
  tab.click(css("#move-step"))
  wait(500ms)
  tab.click("Start over")
  wait(5s)
  expect text_of(tab, ".news") == "The front door clicks shut."
}

test "choosing the role that you already have keeps your game" {
  tab = open_game()
  play(tab, ["Stretch"])
  tab.click("Teenager")
  expect text_of(tab, ".level") == "7 of 12 quiet"
}

test "left to itself, the page gets the teenager to bed, with the sound on" {
  set_time_limit(120s)
  tab = open_tab("/")
  tab.click("Watch")
  expect tab.count(css(".tucked-in")) == 0
  wait(25s)
  expect tab.count(css(".tucked-in")) == 1
}

test "both roles can move by clicking in the picture, but only on their turn" {
  tab = open_game()
  expect text_of(tab, ".target text") == "0 | −4 | +1"
  tab.click(css(".target-stretch"))
  expect text_of(tab, ".level") == "7 of 12 quiet" and text_of(tab, ".outburst") == "CREEEAK"
  expect tab.count(css(".target")) == 0
  tab.click("Parent")
  wait(2s)
  tab.click(css(".target-door_down"))
  expect text_of(tab, ".doorway.open") == "study +2"
}

// The step is free and the stretch costs 4, which leaves 7 for the first stair and 5 for the
// second.
test "hints give the reserve for each move, and each stair within reach" {
  tab = open_game()
  expect tab.count(css(".need, .stair-reserve")) == 0
  tab.click("Hints")
  expect text_of(tab, ".need") == "Needs 7 quiet | Needs 9 quiet | Needs 7 quiet | Needs 7 quiet"
  expect text_of(tab, ".stair-reserve") == "7 | 7 | 5"
}

test "taking back undoes a person's move together with the page's reply" {
  set_time_limit(120s)
  tab = open_game()
  expect tab.is_disabled("Take back")
  play(tab, ["Stretch"])
  before = tab.screen()
  play(tab, ["Wait"])
  tab.click("Take back")
  expect tab.screen() == before

  // This time the reply is still on its way.
  tab.click(css("#move-wait"))
  tab.click("Take back")
  wait(5s)
  expect tab.screen() == before
}

test "the sound stays off after a reload" {
  tab = open_tab("/")
  tab.click("Turn the sound off")
  tab.reload()
  expect tab.is_visible("Turn the sound on")
}

test "on a phone, the stairs and the moves are in view together" {
  tab = open_game()
  tab.resize(390, 760)
  expect not tab.overflows_horizontally(css("html"))
  box = tab.bounding_box(css(".moves"))
  expect box.y + box.height <= 760.0
}

test "the page survives clicks at random" {
  set_time_limit(120s)
  open_game().run_random_steps(80)
}

test "the wall clock tells the time, and the bracket spans the reserve" {
  tab = open_game(role: "Two players")
  play(tab, ["Stretch", "Cat down", "Step"])
  expect tab.attribute(css(".hand.hour"), "style") == "rotate: 75deg;"
  expect tab.attribute(css(".hand.minute"), "style") == "rotate: 900deg;"
  expect text_of(tab, ".outlook") == "Safe reserve 6 · 1 to spare"
  expect tab.attribute(css(".bracket"), "style") == "width: 50%;"
}

test "a price turns red only if it would wake the house" {
  tab = open_game(role: "Two players")
  play(tab, ["Stretch", "Cat down", "Step", "Lower door", "Wait", "Cat down"])
  expect text_of(tab, ".price.ruinous") == ""
  play(tab, ["Stretch", "Basket up"])
  expect text_of(tab, ".price.ruinous") == "−2" and text_of(tab, ".target.ruinous text") == "−2"
}

test "a stair isn't shown as safe when stepping onto it loses the climb" {
  tab = open_game(night: 4)
  tab.click("Hints")
  first_stair = ".stair-reserve{at_stair(1)}"
  shown = (text_of(tab, first_stair), tab.count(css("{first_stair}.short")))
  tab.click(css("#move-step"))
  expect text_of(tab, ".level") == "12 of 12 quiet"
  expect text_of(tab, ".outlook") == "No reserve is safe from here."
  expect shown == ("×", 1)
}
