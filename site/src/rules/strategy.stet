// How the page plays. The reserves decide who wins, and the rest only breaks ties in a way that
// looks purposeful.
import ./house { House, top_stair }
import ./position { Position }
import ./standing { Choice, Standing, can_be_won, is_accurate }
import ./winnable { is_winnable_after }

// Returns none if the climb has ended.
pub fn best_choice(standing: Standing) -> Choice? {
  if standing.ending() is not none { return none }

  match standing.position.mover {
    :teenager => standing.choices.min_by(choice => reluctance(standing, choice))
    :parent => standing.choices.max_by(choice => (choice.reserve, nuisance(choice.to)))
  }
}

// A teenager who has no safe move keeps going in the hope of a slip, and would rather make a noisy
// dash than fall too far behind the clock.
fn reluctance(standing: Standing, choice: Choice) -> (Int, Int) {
  is_too_slow = choice.to.stair + 2 * choice.to.turns_left < top_stair
  rank = if standing.can_afford(choice.reserve) {
    0
  } else if is_too_slow {
    3
  } else if standing.can_afford(choice.cost) {
    1
  } else {
    2
  }

  (rank, choice.reserve)
}

// Counts the obstacles that the teenager is about to meet.
fn nuisance(position: Position) -> Int {
  stairs: [Int; 3] = [position.cat, position.basket, position.door.stair]
  stairs.count(stair => position.stair < stair <= position.stair + 3)
}

// The page always finds a move, and in either role it never throws away a game that it could win.
pub proof fn plays_perfectly(house: House, standing: Standing) {
  require is_accurate(house, standing) and standing.ending() is none
  claim best_choice(standing) is some(choice)
    and standing.position.after(choice.move) is not none
    and standing.quiet is some(quiet)
    and is_winnable_after(house, standing.position, choice.move, quiet)
      == can_be_won(house, standing)
}
