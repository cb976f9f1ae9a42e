test "an invented night is found, is the same each time, and leaves two points to spare" {
  number = each(7, 8, 9, 500, 9999)
  night = night_numbered(number)
  expect night == night_numbered(number) and night.house != night_numbered(number - 1).house
  expect night.begin(:teenager).latest().reserve == night.deep_sleep - 2
}

// The numbers go in batches, so that they can be tried side by side.
test "every number finds a night, which starts in the hall with everything on its own stair" {
  set_time_limit(10m)
  batch = each(0..100)
  for number in max(100 * batch, 1)..100 * (batch + 1) {
    start = night_numbered(number).start
    expect start.stair == 0 and start.mover == :teenager and start.last_shifted is none
    expect start.cat != start.basket and 11 <= start.turns_left <= 15
  }
}

// The batches end at the last night.
expect last_night == 100 * 100 - 1

test "a number keeps its night, since links and stars depend on that" {
  night = night_numbered(500)
  expect night.house.creaks == [0, 1, 1, 2, 0, 0, 1, 2, 4, 2, 0, 3]
  expect night.house.hums == [1, 4, 5, 8, 9, 12, 13]
  expect night.start == Position { cat: 5, basket: 10, door: :study, turns_left: 12 }
  expect night.deep_sleep == 10 and night.light_sleep == 5
}
