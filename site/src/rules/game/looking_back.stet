// Reviewing a game that has ended, and playing on from an earlier moment or from a line.
part of game

// Does nothing unless the game has ended, and has such a moment.
pub fn Game.show(edit self, index: Int) {
  claim @is_same_but_for_review(old self) and identical(@line(), (old self).line())
  claim if not @is_playing() and 0 <= index < @climb.standings.size { @shown_index() == index }

  if not (0 <= index <= @climb.played.size) { return }
  if edit @phase is :ended(review) { review.selected = index }
}

// Does nothing unless the game has ended, and that move is marked.
pub fn Game.open_line(edit self, index: Int, branch: Branch) {
  claim @is_same_but_for_line(old self)
  claim if not @is_playing() and is_marked(@climb, index) {
    @line() is some(line)
      and line.branch == branch
      and line.start_index == index
      and line.shown_index == index
  }

  if not is_marked(@climb, index) { return }
  if edit @phase is :ended(review) { review.line = Line(@climb, index, branch) }
}

// Does nothing unless a line is open, and has such a moment.
pub fn Game.show_in_line(edit self, index: Int) {
  claim @is_same_but_for_line(old self)

  if edit @phase is :ended(review) and edit review.line is some(line) { line.show(index) }
}

pub fn Game.close_line(edit self) {
  claim @is_same_but_for_line(old self) and @line() is none

  if edit @phase is :ended(review) { review.line = none }
}

// Does nothing unless that's an earlier moment, or the one at which the game was given up.
pub fn Game.go_back_to(edit self, move_count: Int) {
  spec end = old @climb.played.size
  claim if 0 <= move_count < end or (move_count == end and (old self).is_given_up()) {
    @is_playing()
      and @climb.latest() == (old @climb.standings)[move_count]
      and @has_had_help
      and @waiting_until() is none
  } else {
    identical(self, old self)
  }

  if not (0 <= move_count <= @climb.played.size) { return }
  if move_count == @climb.played.size and not @is_given_up() { return }
  @climb.rewind(move_count)
  @phase = :playing
  @has_had_help = true
}

// Makes the line the real game, as far as the moment on show. Does nothing at the line's ending.
pub fn Game.play_on_from_line(edit self) {
  claim if (old self).line() is some(line) and (old self).shown().ending() is none {
    @is_playing()
      and @has_had_help
      and @climb.played.size == line.shown_index
      and begin_alike(line.climb, @climb, line.shown_index)
      and begin_alike(old @climb, @climb, line.start_index)
  } else {
    identical(self, old self)
  }

  if @shown().ending() is not none { return }
  :ended(Review { line: some(line), .. }) = @phase else return
  @climb = line.climb
  @climb.rewind(line.shown_index)
  @phase = :playing
  @has_had_help = true
}

// If the other game is still being played, nothing differs at all.
spec fn Game.is_same_but_for_review(self, other: Game) -> Bool {
  if other.is_playing() { return identical(self, other) }
  not @is_playing() and identical(self, Game { ..other, phase: @phase })
}

spec fn Game.is_same_but_for_line(self, other: Game) -> Bool {
  @is_same_but_for_review(other) and @shown_index() == other.shown_index()
}
