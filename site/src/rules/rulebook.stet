// The rules as README.md gives them, proved of the code that applies them. The numbers are
// written out, and none of that code's helpers is used, so that a slip there can't change both.
import ./climb { Climb }
import ./house { House, Quiet, Stair, Turns }
import ./noise { cost_of, noise_of, spend }
import ./position { Move, Obstacle, Position }
import ./solver { is_reserve }
import ./standing { Standing, is_accurate }

spec fn is_unfinished(position: Position) -> Bool {
  position.stair < 12 and position.turns_left > 0
}

// Returns none for a move that isn't the teenager's.
spec fn stride_of(move: Move) -> Int? {
  match move {
    :wait => 0
    :step => 1
    :stretch => 2
    else => none
  }
}

pub proof fn the_teenagers_moves(from: Position, move: Move, stride: Int) {
  require stride_of(move) == stride

  spec landing = from.stair + stride
  spec has_room = landing <= 12 and (stride == 0 or landing != from.basket)
  claim (from.after(move) is not none)
    == (is_unfinished(from) and from.mover == :teenager and has_room)

  // It takes one turn, and nothing else in the house moves.
  claim if from.after(move) is some(to) {
    to.stair == landing
      and to.turns_left == from.turns_left - 1
      and to == Position { ..from, stair: to.stair, turns_left: to.turns_left, mover: :parent }
  }
}

// What a move shifts, and which way. Returns none for a move that isn't the parent's.
spec fn shift_of(move: Move) -> (Obstacle, Int)? {
  match move {
    :cat_down => (Obstacle.cat, -1)
    :cat_up => (Obstacle.cat, 1)
    :basket_down => (Obstacle.basket, -1)
    :basket_up => (Obstacle.basket, 1)
    :door_down => (Obstacle.door, -1)
    :door_up => (Obstacle.door, 1)
    else => none
  }
}

// The two kinds are all that there are, and each belongs to its own side.
pub proof fn every_move_is_covered(move: Move) {
  claim (stride_of(move) is not none) == (move.role == :teenager)
  claim (shift_of(move) is not none) == (move.role == :parent)
}

spec fn place_of(thing: Obstacle, position: Position) -> Int {
  match thing {
    :cat => position.cat
    :basket => position.basket
    :door => match position.door {
      :kitchen => 2
      :study => 6
      :bathroom => 10
    }
  }
}

spec fn has_moved(thing: Obstacle, from: Position, to: Position) -> Bool {
  place_of(thing, from) != place_of(thing, to)
}

// The stair lies that way from the thing, and is empty, or for the door has a doorway.
spec fn could_go_to(from: Position, thing: Obstacle, way: Int, stair: Int) -> Bool {
  is_that_way = if way > 0 { stair > place_of(thing, from) } else { stair < place_of(thing, from) }
  is_empty = stair != from.stair and stair != from.cat and stair != from.basket
  is_that_way and (if thing == :door { stair is 2 | 6 | 10 } else { 1 <= stair <= 11 and is_empty })
}

pub proof fn the_parents_moves(from: Position, move: Move, thing: Obstacle, way: Int) {
  require shift_of(move) == (thing, way)

  spec may_shift = is_unfinished(from) and from.mover == :parent and from.last_shifted != thing
  spec has_room = any stair in 0..=12 { could_go_to(from, thing, way, stair) }
  claim (from.after(move) is not none) == (may_shift and has_room)

  // Exactly one thing moves, and no time passes.
  claim if from.after(move) is some(to) {
    (every other: Obstacle { has_moved(other, from, to) == (other == thing) })
      and to.stair == from.stair
      and to.turns_left == from.turns_left
      and to.mover == :teenager
      and to.last_shifted == thing
  }

  // It goes to the nearest place that it can.
  claim if from.after(move) is some(to) {
    could_go_to(from, thing, way, place_of(thing, to)) and every stair in 0..=12 {
      if could_go_to(from, thing, way, stair) { way * place_of(thing, to) <= way * stair }
    }
  }
}

pub proof fn the_prices(house: House, from: Position, move: Move, to: Position) {
  require from.after(move) == to

  spec cost = cost_of(house, from, move, to)
  spec noise = noise_of(house, from, move, to)
  claim if move == :wait { cost == -1 }
  claim if shift_of(move) is not none { cost == 0 }
  claim if move is :step | :stretch {
    noise.creak == house.creaks[to.stair - 1]
      and noise.stretch == (if move == :stretch { 1 } else { 0 })
      and noise.cat == (if to.stair == from.cat { 3 } else { 0 })
      and noise.door == (if -1 <= to.stair - place_of(:door, from) <= 1 { 2 } else { 0 })
      and noise.cover == (if house.hums.has(from.turns_left) { 3 } else { 0 })
      and cost == max(noise.creak + noise.stretch + noise.cat + noise.door - noise.cover, 0)
  }
}

pub proof fn the_meter(quiet: Quiet) {
  claim 0 <= quiet <= 12
  claim spend(quiet, -1) is some(left) and left == min(quiet + 1, 12)
}

// The top stair counts only if it's reached unheard, and then even on the stroke of 5:00.
pub proof fn the_endings(now: Standing) {
  spec is_asleep = now.quiet is not none
  claim (now.ending() == :heard) == (not is_asleep)
  claim (now.ending() == :in_bed) == (is_asleep and now.position.stair == 12)
  claim (now.ending() is none) == (is_asleep and is_unfinished(now.position))
}

// Hints number the stairs below the top where the teenager is or can land with this move, and no
// others. Each number is exact for the position that they'd really be in.
pub proof fn the_numbered_stairs(house: House, now: Standing, stair: Stair) {
  require is_accurate(house, now)

  spec here = now.position
  spec is_within_reach = here.after(:step)?.stair == stair or here.after(:stretch)?.stair == stair
  claim (now.stair_reserves.get(stair) is not none)
    == (stair < 12 and (stair == here.stair or is_within_reach))
  claim if now.stair_reserves.get(stair) is some(reserve) {
    if stair == here.stair {
      is_reserve(house, here, reserve) and now.is_stair_safe(stair) == now.is_safe()
    } else {
      any move: Move {
        here.after(move) is some(to) and to.stair == stair and is_reserve(house, to, reserve)
      }
    }
  }
}

// This goes by where things stood, and not by what a position remembers.
pub proof fn nothing_is_shifted_twice_running(climb: Climb, index: Int, thing: Obstacle) {
  require 0 <= index and index + 2 < climb.played.size
  claim not (is_shifted_by(climb, index, thing) and is_shifted_by(climb, index + 2, thing))
}

spec fn is_shifted_by(climb: Climb, index: Int, thing: Obstacle) -> Bool {
  require 0 <= index < climb.played.size

  has_moved(thing, climb.standings[index].position, climb.standings[index + 1].position)
}

// The button's gain is what's on the meter at the hum, less what's there now. Each wait earns its
// part of that, a shift changes nothing, and at the hum none is left to earn.
pub proof fn the_gain_by_waiting(climb: Climb, index: Int, until: Turns) {
  require 0 <= index < climb.played.size and climb.played[index].move is not :step | :stretch

  spec before = climb.standings[index]
  spec after = climb.standings[index + 1]
  claim if after.position.turns_left >= until {
    before.quiet is some(had)
      and after.quiet is some(has)
      and had + before.gain_by_waiting(until) == has + after.gain_by_waiting(until)
  }

  claim if after.position.turns_left == until { after.gain_by_waiting(until) == 0 }
}
