import ./helpers { played_out }
import ./house { House, Quiet }
import ./position { Move, Position }

// Stepping to 10 and stretching to bed costs 1 + 5, with one turn to spare.
const home = House { creaks: [0, 0, 0, 0, 0, 0, 0, 0, 0, 1, 4, 4], hums: [] }
const start = Position { stair: 9, cat: 1, basket: 3, door: :kitchen, turns_left: 3 }

fn verdicts(from: Position, quiet: Quiet, moves: [Move]) -> List<Verdict> {
  climb = played_out(Climb(home, from, quiet), moves)
  List.filled_by(moves.size, index => verdict(climb, index))
}

fn last_word_on(from: Position, quiet: Quiet, moves: [Move]) -> LastWord {
  last_word(played_out(Climb(home, from, quiet), moves))
}

test "the blame goes to the move that overspent, and not to the one that woke the house" {
  expect verdicts(start, 5, [:stretch, :cat_up, :step]) == [:overspent, :still_lost, :still_lost]
}

test "a wasteful move isn't blamed if there was enough to waste" {
  expect verdicts(start, 8, [:stretch]) == [:still_safe]
  expect verdicts(start, 7, [:stretch]) == [:overspent]
}

test "nothing is blamed in a climb that was lost from the start" {
  expect verdicts(start, 4, [:stretch]) == [:still_lost]
}

test "a climb that the parent reopens can be thrown away again" {
  // After the wait, the parent should put the cat on 10.
  found = verdicts(Position { ..start, cat: 8 }, 5, [:wait, :cat_down, :wait])
  expect found == [:overspent, :reopened, :overspent]
}

test "the last word goes to the loser's latest slip, if anyone slipped" {
  expect last_word_on(start, 8, [:stretch, :cat_up, :wait, :door_up, :step]) == :always_winnable
  expect last_word_on(start, 4, [:stretch]) == :never_winnable
  expect last_word_on(start, 5, [:stretch, :cat_up, :step]) == :slip(0)

  near_cat = Position { ..start, cat: 8 }
  expect last_word_on(near_cat, 5, [:wait, :cat_down, :step, :door_up, :stretch]) == :slip(1)
  expect last_word_on(near_cat, 5, [:wait, :cat_down, :wait, :door_up, :wait]) == :slip(2)
}
