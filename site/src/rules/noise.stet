// What a move costs, and what that does to the meter.
import ./house { Creak, House, Quiet, quiet_cap }
import ./position { Move, Position }

pub const stretch_noise = 1
pub const cat_noise = 3
pub const door_noise = 2
pub const hum_cover = 3
pub const wait_recovery = 1

type Points = Int where 0 <= it <= 4

// The parts are kept apart so that the page can explain the sum.
pub data Noise {
  creak: Creak = 0,
  stretch: Points = 0,
  cat: Points = 0,
  door: Points = 0,
  cover: Points = 0,
}

pub fn Noise.total(self) -> Int {
  claim result >= 0

  max(@creak + @stretch + @cat + @door - @cover, 0)
}

// The noise of a move that leads from one position to the next. Only the stair that the teenager
// lands on counts.
pub fn noise_of(house: House, from: Position, move: Move, to: Position) -> Noise {
  if to.stair == from.stair { return Noise {} }

  Noise {
    creak: house.creak(to.stair),
    stretch: if move == :stretch { stretch_noise } else { 0 },
    cat: if to.stair == from.cat { cat_noise } else { 0 },
    door: if from.door.hears(to.stair) { door_noise } else { 0 },
    cover: if house.is_humming(from.turns_left) { hum_cover } else { 0 },
  }
}

// How far the meter falls, which is negative for a wait.
pub fn cost_of(house: House, from: Position, move: Move, to: Position) -> Int {
  // Only waiting ever wins quiet back, however loudly the refrigerator hums.
  claim (result < 0) == (move == :wait)

  if move == :wait { -wait_recovery } else { noise_of(house, from, move, to).total() }
}

// Returns what's left on the meter, or none if the house wakes.
pub fn spend(quiet: Quiet, cost: Int) -> Quiet? {
  require cost >= -wait_recovery
  claim (result is none) == (cost > quiet)
  claim if result is some(left) { left == min(quiet - cost, quiet_cap) }

  if cost > quiet { none } else { min(quiet - cost, quiet_cap) }
}
