const hall = Position { cat: 4, basket: 5, door: :kitchen, turns_left: 10 }
const parents_turn = Position { ..hall, stair: 3, mover: :parent }

fn legal_moves(position: Position) -> List<Move> {
  Move.all.filter(move => position.after(move) is not none)
}

test "a step climbs one stair, a stretch two and a wait none, and each takes a turn" {
  for (move, stair) in [(Move.step, 1), (Move.stretch, 2), (Move.wait, 0)] {
    expect hall.after(move) == Position { ..hall, stair, turns_left: 9, mover: :parent }
  }
}

test "the teenager can land on the cat, and can pass the basket but not land on it" {
  expect legal_moves(Position { ..hall, stair: 3 }) == [:step, :wait]
  expect legal_moves(Position { ..hall, stair: 4 }) == [:stretch, :wait]
}

test "a stretch can't go past the bedroom" {
  expect legal_moves(Position { ..hall, stair: 11 }) == [:step, :wait]
}

test "nobody moves after bedtime or dawn" {
  mover = each(Role.teenager, Role.parent)
  expect legal_moves(Position { ..hall, mover, stair: 12 }).is_empty()
  expect legal_moves(Position { ..hall, mover, turns_left: 0 }).is_empty()
}

test "the cat and the basket go to the nearest empty stair" {
  expect parents_turn.after(:cat_up)?.cat == 6
  expect parents_turn.after(:cat_down)?.cat == 2
  expect parents_turn.after(:basket_up)?.basket == 6
  expect parents_turn.after(:basket_down)?.basket == 2
}

test "a shift takes no time, and is remembered" {
  expected = Position { ..hall, stair: 3, door: :study, last_shifted: :door }
  expect parents_turn.after(:door_up) == expected
}

test "the parent can't shift the same thing twice running" {
  position = Position { ..parents_turn, door: :study, last_shifted: :basket }
  expect legal_moves(position) == [:cat_down, :cat_up, :door_down, :door_up]
}

test "nothing is shifted off the staircase" {
  position = Position { ..parents_turn, cat: 1, basket: 11, door: :bathroom }
  expect legal_moves(position) == [:cat_up, :basket_down, :door_down]
}
