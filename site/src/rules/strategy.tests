import ./climb { Climb }
import ./house { Quiet }
import ./position { Move }

const home = House { creaks: [0, 0, 0, 0, 0, 0, 0, 0, 0, 1, 2, 4], hums: [] }
const near_top = Position { stair: 11, cat: 1, basket: 3, door: :kitchen, turns_left: 2 }

fn best_move(start: Position, quiet: Quiet) -> Move? {
  best_choice(Climb(home, start, quiet).latest())?.move
}

test "a losing teenager waits while there's time, and then makes a dash" {
  expect best_move(near_top, 0) == :wait
  expect best_move(Position { ..near_top, turns_left: 1 }, 0) == :step
}

test "the parent blocks the only stair that leads to bed in time" {
  start = Position { ..near_top, stair: 8, basket: 9, mover: :parent }
  expect best_move(start, 12) == :basket_up
}
