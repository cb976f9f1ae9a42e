// The game that's on the page, and who is playing it.
import ./rules/nights { Cast, nights }
import ./rules/position { Move }
import ./rules/strategy { best_choice }

// This is long enough to see one move finish before the next begins.
const thinking_time = 1s

pub var night = nights[0]
pub var cast = Cast.teenager
pub var climb = nights[0].begin(:teenager)
pub var shows_reserves = false

// The moment that the replay is showing, if it has been moved from the end.
var replayed: Int? = none

pub live now = @climb.now()
pub live is_playing = @now.ending() is none
pub live is_persons_turn = @is_playing and @cast.has(@now.position.mover)
pub live shown_index = @replayed else @climb.played.size
pub live shown = @climb.standings[@shown_index]

// The index of the latest move that a person made.
pub live latest_own_move = @climb.played.find_last_where(choice => @cast.has(choice.move.role))

pub fn toggle_reserves() { @shows_reserves = not @shows_reserves }

pub fn take_back() { go_back_to(@latest_own_move else return) }

pub fn go_back_to(move_count: Int) {
  @replayed = none
  @climb.rewind(move_count)
}

pub fn show(index: Int) {
  if not @is_playing and 0 <= index <= @climb.played.size { @replayed = index }
}

pub fn start_over() {
  @replayed = none
  @climb = @night.begin(@cast)
}

pub fn recast(new_cast: Cast) {
  if new_cast == @cast { return }
  @cast = new_cast
  start_over()
}

// Makes a person's move, if it's their turn and the move is legal.
pub fn attempt(move: Move) {
  if @is_persons_turn { play(move) }
}

fn play(move: Move) { _ = @climb.play(move) }

task play_for_the_page {
  run while @is_playing and not @is_persons_turn
  restart on @now

  await sleep(thinking_time)
  if best_choice(@now) is some(choice) { play(choice.move) }
}
