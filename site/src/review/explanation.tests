import test_tabs
import ../helpers { open_game, open_given_up, select_bar, text_of }

with test_tabs

test "a wait that overspent is said to have missed the hum, and the better move is named" {
  tab = open_given_up(5, "Teenager", ["Wait"])
  told = "it spent time that couldn’t be spared, and missed the hum. It left 9 where 10 was needed."
  expect text_of(tab, ".explanation")
    == "At 1:15 the meter held 8. “Wait” overspent: {told} “Stretch to stair 2” needed only 7."
  select_bar(tab, 0)
  expect text_of(tab, ".caption") == "1:15, before “Wait”. This move overspent: {told}"
}

test "a wait on the turn before a hum didn't miss it" {
  tab = open_given_up(6, "Teenager", ["Stretch", "Stretch", "Wait", "Wait"])
  expect text_of(tab, ".explanation").starts_with(
    "At 2:45 the meter held 5. “Wait” overspent: it spent time that couldn’t be spared. It left 6"
  )
  expect text_of(tab, "[aria-current=time].hum .time") == "3:00"
}

test "a move that woke the house has its cost, and an earlier one has what it left" {
  tab = open_game(night: 5, role: "Two players", moves: [
    "Step", "Cat up", "Stretch", "Lower door", "Stretch",
  ])
  expect text_of(tab, ".explanation")
    == "At 1:45 the meter held 6. “Stretch to stair 5” overspent: it cost 8, with 6 on the meter, and woke the house. “Wait” needed only 6."
  select_bar(tab, 0)
  expect text_of(tab, ".caption")
    == "1:15, before “Step to stair 1”. This move overspent: it left 8 where 9 was needed."
}

test "where no meter would have been enough, the review says so" {
  tab = open_given_up(4, "Two players", ["Step", "Lower door"])
  expect text_of(tab, ".explanation").starts_with(
    "At 2:15 the meter held 12. “Step to stair 1” overspent: it left 12, and no meter would have been enough."
  )
}
