// The page's own moves, for any role that no person has.
part of session

// This is long enough to see one move finish before the next begins.
const thinking_time = 1s

task play_for_the_page {
  run while @is_playing and not @is_persons_turn and not @is_away
  restart on @shown

  await sleep(thinking_time)
  if @game.best_move() is some(move) { play(move) }
}
