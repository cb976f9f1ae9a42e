// The game that's on the page, and what a person can do to it. The parts in session/ save it,
// follow the browser's history and play for the page.
import router
import ./progress
import ./rules/game { Game }
import ./rules/invent { NightNumber }
import ./rules/line { Branch }
import ./rules/nights { Cast }
import ./rules/position { Move, Role }
import ./score
import ./shelf
import ./sound

part session/saving, session/history, session/opponent

// Hand other functions just the piece of this that they need. Passing the whole game to one that
// saves has made each move several times slower, and no test would notice.
var game = game_on_loading()

pub live night_number = @game.night_number
pub live night = @game.night
pub live cast = @game.cast
pub live climb = @game.climb
pub live is_playing = @game.is_playing()
pub live mover = @game.climb.latest().position.mover
pub live is_persons_turn = @is_playing and @cast.has(@mover)
pub live can_give_up = @game.can_give_up()
pub live waiting_offer = @game.waiting_offer()
pub live waiting_until = @game.waiting_until()
pub live shown_index = @game.shown_index()
pub live line = @game.line()
pub live shows_hints = @game.shows_hints
pub live win = @game.win()

// The meter, the buttons and the picture all take their reserves from this.
pub live shown = @game.shown()

// Someone who plays against the page keeps their own buttons while it moves, and so their focus.
pub live offered_role: Role = match @cast {
  :teenager => :teenager
  :parent => :parent
  :both | :neither => @mover
}

pub live offered_moves = Move.all.filter(move => move.role == @offered_role)

// The page never waits for the hum, so only a person's teenager has that button.
pub live has_hum_button = @offered_role == :teenager and @cast.has(:teenager)

// The index of the latest move that a person made. Reading it through `@climb` would have the first
// press of Hints look through the solver's whole table.
pub live latest_own_move = @game.climb.played.find_last_where(choice => @cast.has(choice.move.role))

// That index in a kept game as it was opened, until its player plays on or it ends.
var picked_up_at = @latest_own_move
pub live is_picked_up = @picked_up_at is not none

// The night has at least the stars that are announced. Page tests check this after each event.
tested claim if @win is some(win) { progress.stars_for(win.night, win.as_parent) >= win.stars() }

pub fn toggle_hints() {
  @game.toggle_hints()
  after_change()
}

pub fn give_up() {
  if not @can_give_up { return }
  @game.give_up()
  after_change()
}

pub fn take_back() { go_back_to(@latest_own_move else return) }

pub fn go_back_to(move_count: Int) {
  @game.go_back_to(move_count)
  after_change()
}

pub fn show(index: Int) { @game.show(index) }

pub fn open_line(index: Int, branch: Branch) { @game.open_line(index, branch) }
pub fn show_in_line(index: Int) { @game.show_in_line(index) }
pub fn close_line() { @game.close_line() }

// Plays on from the moment on show, in the line that's open or else in the replay.
pub fn play_on() {
  if @line is none { return go_back_to(@shown_index) }
  @game.play_on_from_line()
  after_change()
}

// Goes to a later or an earlier moment of the line that's open, or else of the replay.
pub fn step_by(distance: Int) {
  if @line is some(line) {
    show_in_line(line.shown_index + distance)
  } else {
    show(@shown_index + distance)
  }
}

pub fn start_over() {
  drop_kept_game()
  open(@night_number, @cast)
}

pub fn recast(new_cast: Cast) {
  if new_cast != @cast { open(@night_number, new_cast) }
}

// Makes a person's move, if it's their turn and the move is legal.
pub fn attempt(move: Move) {
  if @is_persons_turn { play(move) }
}

pub fn wait_for_hum() {
  if @waiting_offer is none { return }
  move_count = @climb.played.size
  @game.wait_for_hum()
  after_moves_from(move_count)
}

fn play(move: Move) {
  if @shown.choice(move) is none { return }
  move_count = @climb.played.size
  @game.play(move)
  after_moves_from(move_count)
}

// There may be two moves, since a shift can be followed by a wait for the hum.
fn after_moves_from(first: Int) {
  after_change()
  if @win is some(win) { progress.record(win) }
  for index in first..@climb.played.size {
    sound.play(score.tones_for(@night.house, @climb.played[index], @climb.standings[index + 1]))
  }
}

// This follows any action that could change what's kept. Hints and the page's replies don't count
// as playing on, so they leave the game as picked up.
fn after_change() {
  if not @is_playing or @latest_own_move != @picked_up_at { @picked_up_at = none }
  save()
}
