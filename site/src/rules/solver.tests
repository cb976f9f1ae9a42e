const still = House { creaks: [0, 0, 0, 0, 0, 0, 0, 0, 0, 1, 2, 4], hums: [] }
const near_top = Position { stair: 11, cat: 1, basket: 3, door: :kitchen, turns_left: 1 }

fn reserve_of(home: House, start: Position) -> Reserve {
  var solver = Solver(home)
  solver.reserve(start)
}

test "the last step needs its creak, less a point for each turn that's left to wait" {
  expect reserve_of(still, near_top) == 4
  expect reserve_of(still, Position { ..near_top, turns_left: 3 }) == 2
  expect reserve_of(still, Position { ..near_top, turns_left: 9 }) == 0
}

test "it's cheaper to go early under the hum than to wait and miss it" {
  expect reserve_of(House { ..still, hums: [2] }, Position { ..near_top, turns_left: 2 }) == 1
}

test "no amount of quiet beats the dawn" {
  expect reserve_of(still, Position { ..near_top, stair: 9 }) == hopeless
  expect reserve_of(still, Position { ..near_top, turns_left: 0 }) == hopeless
  expect reserve_of(still, Position { ..near_top, stair: 12, turns_left: 0 }) == 0
}

test "the reserve allows for the parent's worst shift" {
  // Two stretches cost 2 and 5. The parent can put the cat, or the basket, where the first lands.
  start = Position { ..near_top, stair: 8, turns_left: 2, mover: :parent }
  expect reserve_of(still, start) == 7
  expect reserve_of(still, Position { ..start, cat: 9 }) == 10
  expect reserve_of(still, Position { ..start, cat: 9, last_shifted: :cat }) == 7
  expect reserve_of(still, Position { ..start, basket: 9 }) == hopeless
}

test "a climb that costs more than a full meter is hopeless" {
  // The only way is a stretch onto the cat for 10, and another for 5.
  loud = House { creaks: [4; 12], hums: [] }
  start = Position { stair: 8, cat: 10, basket: 9, door: :bathroom, turns_left: 2 }
  expect reserve_of(loud, start) == hopeless
  expect reserve_of(House { ..loud, hums: [1] }, start) == 12
}
