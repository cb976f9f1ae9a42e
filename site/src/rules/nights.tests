import ./strategy { best_choice }

// These are written out, so that no change to a night or to the solver can shift them unnoticed.
const reserves = [7, 8, 7, 10, 7, 6]

test "each night needs the reserve that it was designed for" {
  number = each(0..nights.size)
  expect nights[number].begin(:teenager).latest().reserve == reserves[number]
}

test "with perfect play, a person wins every night in either role" {
  night = nights[each(0..nights.size)]
  cast = each(Cast.teenager, Cast.parent)
  var climb = night.begin(cast)
  while best_choice(climb.latest()) is some(choice) { expect climb.play(choice.move) }
  expect (climb.latest().ending() == :in_bed) == (cast == :teenager)
}
