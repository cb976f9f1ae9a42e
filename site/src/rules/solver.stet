// Finds the safe reserve of a position, which is the least quiet that makes it winnable.
import ./house { House, Quiet, Turns, quiet_cap, top_stair }
import ./noise { cost_of }
import ./position { Move, Position }
import ./winnable { is_winnable, is_winnable_after, is_winnable_waiting }

// This is one more than the meter can hold, so no amount of quiet reaches it.
pub const hopeless = quiet_cap + 1

pub type Reserve = Int where 0 <= it <= hopeless

// The reserve is enough against every legal reply, and anything less isn't.
pub spec fn is_reserve(house: House, position: Position, reserve: Reserve) -> Bool {
  every quiet: Quiet { (quiet >= reserve) == is_winnable(house, position, quiet) }
}

// The same, for someone who's about to make this move.
pub spec fn is_reserve_for(house: House, position: Position, move: Move, reserve: Reserve) -> Bool {
  every quiet: Quiet {
    (quiet >= reserve) == is_winnable_after(house, position, move, quiet)
  }
}

// The same, for someone who will wait until this many turns are left.
pub spec fn is_reserve_waiting(
  house: House,
  position: Position,
  until: Turns,
  reserve: Reserve,
) -> Bool {
  every quiet: Quiet {
    (quiet >= reserve) == is_winnable_waiting(house, position, until, quiet)
  }
}

// A solver remembers its answers, so after the first search of a night the rest are quick.
pub type Solver { pub readonly house: House, known: List<Reserve?> }
  claim @known.size == key_count
  claim every position: Position {
    if @known[key_of(position)] is some(reserve) { is_reserve(@house, position, reserve) }
  }

pub fn Solver.new(take house: House) -> Solver {
  Solver { house, known: List.filled(key_count, none) }
}

pub fn Solver.reserve(edit self, position: Position) -> Reserve {
  claim is_reserve(@house, position, result)
  claim identical(@house, old @house)
  decreases (position.moves_left(), 2)

  if position.is_over() {
    return if position.is_in_bed() { 0 } else { hopeless }
  }

  key = key_of(position)
  if @known[key] is some(reserve) { return reserve }

  reserve = match position.mover {
    :teenager => @cheapest_move(position)
    :parent => @dearest_shift(position)
  }

  @known[key] = reserve
  reserve
}

// Returns none if the move isn't legal.
pub fn Solver.reserve_for(edit self, position: Position, move: Move) -> Reserve? {
  claim (result is none) == (position.after(move) is none)
  claim if result is some(reserve) { is_reserve_for(@house, position, move, reserve) }
  claim identical(@house, old @house)
  decreases (position.moves_left(), 0)

  next = try position.after(move)
  later = @reserve(next)
  if later == hopeless { return hopeless }
  (later + cost_of(@house, position, move, next)).clamp(0, hopeless)
}

// No night has more than four turns from one hum to the next, so these answers aren't remembered.
pub fn Solver.reserve_waiting(edit self, position: Position, until: Turns) -> Reserve {
  claim is_reserve_waiting(@house, position, until, result)
  claim identical(@house, old @house)
  decreases position.moves_left()

  if position.is_over() or position.turns_left <= until { return @reserve(position) }

  var most: Reserve = 0
  for move in Move.all {
    if move is :step | :stretch { continue }
    next = position.after(move) else continue
    later = @reserve_waiting(next, until)
    if later == hopeless { return hopeless }
    most = max(most, later + cost_of(@house, position, move, next))
  }

  most
}

fn Solver.cheapest_move(edit self, position: Position) -> Reserve {
  proved require position.mover == :teenager and not position.is_over()
  claim is_reserve(@house, position, result)
  claim identical(@house, old @house)
  decreases (position.moves_left(), 1)

  var least: Reserve = hopeless
  for move in Move.all {
    least = min(least, @reserve_for(position, move) else continue)
    if least == 0 { break }
  }

  least
}

fn Solver.dearest_shift(edit self, position: Position) -> Reserve {
  proved require position.mover == :parent and not position.is_over()
  claim is_reserve(@house, position, result)
  claim identical(@house, old @house)
  decreases (position.moves_left(), 1)

  var most: Reserve = 0
  for move in Move.all {
    most = max(most, @reserve_for(position, move) else continue)
    if most == hopeless { break }
  }

  most
}

const key_count = (top_stair + 1) * top_stair * top_stair * 3 * 4 * 32

// Each position has its own place in a list, which searches five times as fast as a Map does.
fn key_of(position: Position) -> Int {
  places = (position.stair * top_stair + position.cat) * top_stair + position.basket
  last_shifted = if position.last_shifted is some(obstacle) { Int(obstacle) + 1 } else { 0 }
  ((places * 3 + Int(position.door)) * 4 + last_shifted) * 32 + position.moves_left()
}
