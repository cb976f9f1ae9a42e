// What the browser ought to have stored, for the games of expected.tests. This only keeps the
// record, and checks nothing.
import ./expected { Attempt }
import ./rules/nights { Cast }
import ./rules/position { Move }

data Left { number: Int, role: Cast, moves: List<Move>, was_helped: Bool }

fn left_of(game: Attempt) -> Left {
  Left { number: game.number, role: game.cast, moves: game.moves, was_helped: game.was_helped }
}

pub type ExpectedStorage {
  // The game that was played in last is at the end.
  kept: List<Left>,
  // The most stars that have been announced for each night and role.
  best: Map<(Int, Cast), Int>,
}

pub fn ExpectedStorage.new() -> ExpectedStorage { ExpectedStorage { kept: [], best: Map() } }

fn ExpectedStorage.place_of(self, game: Attempt) -> Int? {
  @kept.find_where(left => left.number == game.number and left.role == game.cast)
}

pub fn ExpectedStorage.drop(edit self, game: Attempt) {
  if @place_of(game) is some(place) { @kept.remove(place) }
}

// A move has been made or taken back.
pub fn ExpectedStorage.record_play(edit self, game: Attempt, was_under_way: Bool) {
  if was_under_way or game.is_under_way() { @drop(game) }
  if game.is_under_way() { @kept.push(left_of(game)) }
}

// Hints have been seen. A game's first help is stored, but doesn't change the order.
pub fn ExpectedStorage.record_hints(edit self, edit game: Attempt) {
  if game.was_helped or game.has_ended() { return }
  game.was_helped = true
  if not game.is_under_way() { return }

  match @place_of(game) {
    some(place) => @kept[place] = left_of(game)
    none => @kept.push(left_of(game))
  }
}

// Returns the game that's kept for that night and role, or else a fresh one.
pub fn ExpectedStorage.open(edit self, number: Int, role: Cast, has_hints: Bool) -> Attempt {
  var game = Attempt(number, role, has_hints)
  left = @kept[@place_of(game) else return game]
  for move in left.moves { game.add(move) }
  game.was_helped = left.was_helped
  if has_hints { @record_hints(edit game) }
  game
}

pub fn ExpectedStorage.latest_role(self, number: Int) -> Cast? {
  @kept.last_where(left => left.number == number)?.role
}

pub fn ExpectedStorage.record_stars(edit self, game: Attempt) {
  @best[(game.number, game.cast)] = max(@stars(game.number, game.cast), game.stars())
}

pub fn ExpectedStorage.stars(self, number: Int, role: Cast) -> Int {
  @best.get((number, role)) else 0
}
