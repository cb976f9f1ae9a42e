test "an invented night is found, is the same each time, and leaves two points to spare" {
  number = each(7, 8, 9, 500, 9999)
  night = night_numbered(number)
  expect night == night_numbered(number) and night.house != night_numbered(number - 1).house
  expect night.begin(:teenager).now().reserve == night.deep_sleep - 2
}
