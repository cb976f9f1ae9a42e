// One moment of a climb, with every reserve that the page can show for it.
import ./house { House, Quiet, Stair, Turns, quiet_cap, top_stair }
import ./noise { Noise, cost_of, noise_of, wait_recovery }
import ./position { Move, Position }
import ./solver { Reserve, Solver, is_reserve, is_reserve_for, is_reserve_waiting }
import ./winnable { is_winnable }

// A legal move. Its reserve is the least quiet with which it can be made and the climb still won.
pub data Choice { key move: Move, to: Position, noise: Noise, cost: Int, reserve: Reserve }

// What Wait for the hum offers before it's pressed: a wait on every turn until the next hum. Its
// reserve is for making all of those waits. Once it's been pressed, there's a `Waiting`.
pub data WaitingOffer { until: Turns, reserve: Reserve }

pub data Standing {
  position: Position,
  // This is none once the house has woken.
  quiet: Quiet?,
  reserve: Reserve,
  choices: List<Choice>,
  // For the teenager's own stair and each that's within reach, the reserve once they're on it.
  stair_reserves: Map<Stair, Reserve>,
  // This is none unless the teenager can wait, and a later turn hums.
  waiting_offer: WaitingOffer?,
}

pub type Ending = in_bed | heard | dawn

pub fn Standing.ending(self) -> Ending? {
  if @quiet is none { return :heard }
  if @position.is_in_bed() { return :in_bed }
  if @position.turns_left == 0 { :dawn } else { none }
}

// The clock stops on the turn that woke the house, so that the next turn's hum doesn't seem to have
// covered the noise.
pub fn Standing.turn_on_clock(self) -> Turns {
  if @quiet is none { @position.turns_left + 1 } else { @position.turns_left }
}

pub fn Standing.can_afford(self, points: Int) -> Bool { @quiet is some(quiet) and quiet >= points }
pub fn Standing.is_safe(self) -> Bool { @can_afford(@reserve) }

// A stair that's within reach has to be paid for first.
pub fn Standing.is_stair_safe(self, stair: Stair) -> Bool {
  way_up = @choices.first_where(choice => @position.stair < stair and choice.to.stair == stair)
  @can_afford(way_up?.reserve else @stair_reserves[stair])
}

// Returns none if the move isn't legal, or the climb has ended.
pub fn Standing.choice(self, move: Move) -> Choice? {
  if @ending() is none { @choices.first_where(choice => choice.move == move) } else { none }
}

// What the meter will gain if the teenager waits until this many turns are left.
pub fn Standing.gain_by_waiting(self, until: Turns) -> Int {
  quiet = @quiet else return 0
  min((@position.turns_left - until) * wait_recovery, quiet_cap - quiet)
}

pub spec fn can_be_won(house: House, standing: Standing) -> Bool {
  standing.quiet is some(quiet) and is_winnable(house, standing.position, quiet)
}

// Every reserve is exact, and the choices are just the legal moves.
pub spec fn is_accurate(house: House, standing: Standing) -> Bool {
  is_reserve(house, standing.position, standing.reserve)
    and are_the_choices(house, standing.position, standing.choices)
    and are_stair_reserves(house, standing.position, standing.stair_reserves)
    and is_the_waiting_offer(house, standing.position, standing.waiting_offer)
}

spec fn is_the_waiting_offer(house: House, position: Position, offer: WaitingOffer?) -> Bool {
  hum = if position.after(:wait) is none { none } else { house.next_hum(position.turns_left) }
  offer?.until == hum
    and if offer is some(found) {
      is_reserve_waiting(house, position, found.until, found.reserve)
    }
}

spec fn are_the_choices(house: House, position: Position, choices: [Choice]) -> Bool {
  (every choice in choices { is_choice(house, position, choice) }) and every move: Move {
    position.after(move) is none or any choice in choices { choice.move == move }
  }
}

pub spec fn is_choice(house: House, from: Position, choice: Choice) -> Bool {
  from.after(choice.move) == choice.to
    and choice.noise == noise_of(house, from, choice.move, choice.to)
    and choice.cost == cost_of(house, from, choice.move, choice.to)
    and is_reserve_for(house, from, choice.move, choice.reserve)
}

spec fn are_stair_reserves(
  house: House,
  position: Position,
  reserves: Map<Stair, Reserve>,
) -> Bool {
  every stair: Stair {
    match once_on(stair, position) {
      some(there) => reserves.get(stair) is some(reserve) and is_reserve(house, there, reserve)
      none => not reserves.has(stair)
    }
  }
}

// Returns none unless the stair is below the top, and the teenager is on it or can land there now.
fn once_on(stair: Stair, from: Position) -> Position? {
  if stair == top_stair { return none }

  match stair - from.stair {
    0 => from
    1 => from.after(:step)
    2 => from.after(:stretch)
    else => none
  }
}

pub fn appraise(edit solver: Solver, position: Position, quiet: Quiet?) -> Standing {
  claim result.position == position and result.quiet == quiet
  claim is_accurate(solver.house, result)
  claim identical(solver.house, old solver.house)

  Standing {
    position,
    quiet,
    reserve: solver.reserve(position),
    choices: list_choices(edit solver, position),
    stair_reserves: find_stair_reserves(edit solver, position),
    waiting_offer: find_waiting_offer(edit solver, position),
  }
}

fn list_choices(edit solver: Solver, from: Position) -> List<Choice> {
  claim are_the_choices(solver.house, from, result)
  claim identical(solver.house, old solver.house)

  var choices = List<Choice>()
  for move in Move.all {
    to = from.after(move) else continue
    reserve = solver.reserve_for(from, move) else continue
    noise = noise_of(solver.house, from, move, to)
    choices.push(Choice { move, to, noise, cost: cost_of(solver.house, from, move, to), reserve })
  }

  choices
}

fn find_stair_reserves(edit solver: Solver, position: Position) -> Map<Stair, Reserve> {
  claim are_stair_reserves(solver.house, position, result)
  claim identical(solver.house, old solver.house)

  var reserves = Map<Stair, Reserve>()
  for stair in 0..top_stair {
    there = once_on(stair, position) else continue
    reserves[stair] = solver.reserve(there)
  }

  reserves
}

fn find_waiting_offer(edit solver: Solver, position: Position) -> WaitingOffer? {
  claim is_the_waiting_offer(solver.house, position, result)
  claim identical(solver.house, old solver.house)

  if position.after(:wait) is none { return none }
  until = try solver.house.next_hum(position.turns_left)
  WaitingOffer { until, reserve: solver.reserve_waiting(position, until) }
}
