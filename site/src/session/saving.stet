// Opens the game from the shelf and puts it back. No other part of the session goes there.
part of session

// The game as it was when it was last opened or saved. Only a change from this is written, so a tab
// that's standing by never undoes another's moves.
var last_kept = @game.kept()

// No change is left unsaved. Page tests check this after each event.
tested claim @last_kept == @game.kept()

pub var is_unsaved = false

fn game_on_loading() -> Game {
  number = night_in_address()
  Game(number, latest_first: shelf.latest_first(number))
}

fn open(number: NightNumber, new_cast: Cast) {
  found = shelf.find(number, new_cast)
  @game.begin(number, new_cast, kept: found)
  @picked_up_at = @latest_own_move
  @last_kept = if @game.kept() is none { none } else { found }
  @is_unsaved = false

  // Hints that are showing have already helped.
  save()
}

fn save() {
  kept = @game.kept()
  if kept == @last_kept { return }

  left = kept else return drop_kept_game()
  was_played = left.moves != @last_kept?.moves
  @is_unsaved = not shelf.put(@night_number, @cast, left, was_played)
  @last_kept = left
}

// This drops whatever is kept for the night and role, even if another tab put it there.
fn drop_kept_game() {
  shelf.drop(@night_number, @cast)
  @is_unsaved = false
  @last_kept = none
}
