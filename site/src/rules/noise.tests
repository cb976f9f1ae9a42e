const home = House { creaks: [1, 0, 4, 2, 0, 0, 0, 0, 0, 0, 0, 3], hums: [5] }
const hall = Position { cat: 3, basket: 9, door: :bathroom, turns_left: 6 }

fn cost(from: Position, move: Move) -> Int? { cost_of(home, from, move, try from.after(move)) }

test "a step costs its board, and a stretch one more than the board that it lands on" {
  expect cost(hall, :step) == 1
  expect cost(Position { ..hall, stair: 2 }, :stretch) == 2 + 1
  expect cost(Position { ..hall, stair: 11 }, :step) == 3
}

test "the cat and an open door add to the creak" {
  expect cost(Position { ..hall, stair: 2 }, :step) == 4 + 3
  expect cost(Position { ..hall, door: :kitchen }, :step) == 1 + 2
  expect cost(Position { ..hall, stair: 1, door: :kitchen }, :stretch) == 4 + 1 + 3 + 2
  expect cost(Position { ..hall, stair: 3, door: :kitchen }, :step) == 2
}

test "the hum covers up to three points" {
  expect cost(Position { ..hall, stair: 2, turns_left: 5 }, :step) == 4 + 3 - 3
  expect cost(Position { ..hall, turns_left: 5 }, :step) == 0
}

test "waiting recovers a point even beside the cat, and the parent is silent" {
  expect cost(Position { ..hall, stair: 3 }, :wait) == -1
  expect cost(Position { ..hall, stair: 3, mover: :parent }, :cat_up) == 0
}

test "the meter stops at its cap, and the house sleeps on at zero" {
  expect spend(11, -1) == 12 and spend(12, -1) == 12
  expect spend(3, 3) == 0
  expect spend(3, 4) is none
}
