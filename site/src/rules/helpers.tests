// What the tests of the rules share.
import random
import ./climb { Climb }
import ./position { Move }

// Makes these moves, each of which has to be legal.
pub fn played_out(take climb: Climb, moves: [Move]) -> Climb {
  for move in moves { expect climb.play(move) }
  climb
}

pub fn any_move(climb: Climb, edit rng: random.Rng) -> Move {
  choices = climb.latest().choices
  choices[rng.below(choices.size)].move
}
