import random
import ./helpers { any_move }

// Unlike `played_out`, this goes through `Game.play`, which is what these tests are about.
fn game_after(number: NightNumber, cast: Cast, moves: [Move]) -> Game {
  var game = Game(number)
  game.begin(number, cast)
  for move in moves { game.play(move) }
  expect game.climb.played.size == moves.size
  game
}

fn unaided(moves: List<Move>) -> KeptGame { KeptGame { moves, has_had_help: false } }

test "a game is kept only while it holds a person's move and hasn't ended" {
  expect game_after(1, :teenager, []).kept() is none
  expect game_after(1, :teenager, [:step]).kept() == unaided([:step])
  expect game_after(1, :parent, [:step]).kept() is none
  expect game_after(1, :parent, [:step, :cat_up]).kept() == unaided([:step, :cat_up])
  expect game_after(1, :neither, [:step, :cat_up]).kept() is none
  expect game_after(6, :both, [:wait, :cat_down, :step, :door_down, :step, :cat_up, :stretch])
      .kept()
    is none
}

test "at any moment of a night, the game that comes back is the one that was left" {
  set_time_limit(120s)
  (number, cast) = (each(1, 5, 500), each(Cast.teenager, Cast.parent, Cast.both))
  var rng = random.new(number), game = game_after(number, cast, [])
  while game.is_playing() {
    if game.kept() is some(kept) {
      back = Game(number, latest_first: [(cast, kept)])
      expect back.cast == cast and back.has_had_help == game.has_had_help
      expect back.climb.standings == game.climb.standings and back.climb.played == game.climb.played
    }

    if game.climb.played.size == 4 { game.toggle_hints() }
    game.play(any_move(game.climb, edit rng))
  }
}

test "moves that aren't a game under way give way to a fresh start, which has had no help" {
  moves: List<Move> = each(
    [],
    [:cat_up],
    [:step, :step],
    [:step, :cat_up, :step, :cat_up],
    // The last of these wakes the house, and nothing can follow it.
    [:wait, :cat_down, :step, :door_down, :step, :cat_up, :stretch],
    [:wait, :cat_down, :step, :door_down, :step, :cat_up, :stretch, :door_up],
  )
  var game = Game(6)
  game.begin(6, :both, kept: KeptGame { moves, has_had_help: true })
  expect game.climb.played.is_empty() and not game.has_had_help
}

test "a night opens with the latest game that can be picked up, or else as the teenager" {
  (broken, sound) = (unaided([:cat_up]), unaided([:step, :cat_up]))
  expect Game(1, latest_first: [(:parent, sound), (:both, sound)]).cast == :parent
  expect Game(1, latest_first: [(:parent, broken), (:both, sound)]).cast == :both
  expect Game(1, latest_first: [(:parent, broken), (:neither, sound)]).cast == :teenager
}

test "going back to a game with the hints showing counts as help" {
  var game = Game(1)
  game.toggle_hints()
  game.begin(1, :both, kept: unaided([:step]))
  expect game.kept() == KeptGame { moves: [:step], has_had_help: true }
}

test "a game that's given up takes no more moves, and playing on from its end is help" {
  var game = game_after(5, :teenager, [:wait, :cat_down])
  game.give_up()
  game.play(:step)
  game.toggle_hints()
  expect not game.is_playing() and game.climb.played.size == 2 and not game.has_had_help
  game.toggle_hints()
  game.go_back_to(2)
  expect game.kept() == KeptGame { moves: [:wait, :cat_down], has_had_help: true }
}

test "nobody gives up for the page" {
  var game = game_after(1, each(Cast.teenager, Cast.neither), [:step])
  game.give_up()
  expect game.is_playing()
}

test "waiting for the hum leaves the game that single waits would, from any turn of a night" {
  set_time_limit(120s)
  (number, cast) = (each(1, 4, 5, 6, 500), each(Cast.teenager, Cast.both))
  var rng = random.new(number), game = game_after(number, cast, [])
  while game.waiting_offer() is some(offer) {
    var pressed = copy game, by_hand = copy game
    pressed.wait_for_hum()
    for _ in offer.until..game.climb.latest().position.turns_left {
      by_hand.play(:wait)
      expect pressed.waiting_until() == offer.until and pressed.climb.played == by_hand.climb.played
      shift = any_move(by_hand.climb, edit rng)
      by_hand.play(shift)
      pressed.play(shift)
    }

    expect pressed.waiting_until() is none and pressed.kept() == by_hand.kept()
    expect pressed.climb.standings == by_hand.climb.standings
    game.play(:wait)
    game.play(any_move(game.climb, edit rng))
  }

  expect game.climb.latest().position.turns_left == game.night.house.hums.min()
}

test "nobody waits for the hum for the page, or on the parent's turn" {
  var game =
    each(game_after(3, :parent, []), game_after(3, :neither, []), game_after(3, :both, [:wait]))
  move_count = game.climb.played.size
  game.wait_for_hum()
  expect game.climb.played.size == move_count and game.waiting_until() is none
}

test "a move that's refused neither stops the waiting nor makes a wait" {
  var game = game_after(3, :both, [])
  game.wait_for_hum()
  game.play(each(Move.wait, Move.step, Move.door_up))
  expect game.climb.played.size == 1 and game.waiting_until() == 12
}
