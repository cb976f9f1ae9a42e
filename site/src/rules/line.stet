// What a marked move allowed, or what would have worked instead, played out to the end of the
// night.
import ./climb { Climb }
import ./house { House }
import ./position { Move, Role }
import ./review { moves_judged, verdict, was_winnable_at }
import ./standing { Standing, can_be_won }
import ./strategy { best_choice, plays_perfectly }
import ./winnable { is_winnable_after }

pub table Branch | label: Str {
  allowed        | "What it allowed"
  worked         | "What would have worked"
}

// Its climb runs from the front door, so the first `start_index` moves are real ones.
pub type Line {
  pub readonly branch: Branch,
  pub readonly climb: Climb,
  pub readonly start_index: Int,
  // The moment that's on show, as a count of the climb's moves.
  pub readonly shown_index: Int,
}
  claim @climb.latest().ending() is not none
  claim 0 <= @start_index < @climb.played.size
  claim @start_index <= @shown_index <= @climb.played.size

pub fn is_marked(climb: Climb, index: Int) -> Bool {
  claim result
    == (0 <= index < climb.played.size
      and was_winnable_at(climb, index) != was_winnable_at(climb, index + 1))

  0 <= index < climb.played.size and verdict(climb, index) is :overspent | :reopened
}

pub fn Line.new(real: Climb, index: Int, branch: Branch) -> Line {
  require is_marked(real, index)
  claim result.branch == branch and result.start_index == index and result.shown_index == index
  claim result.explains(real)

  var climb = real
  climb.rewind(if branch == :allowed { index + 1 } else { index })
  play_out(edit climb)
  Line { branch, climb, start_index: index, shown_index: index }
}

pub spec fn Line.explains(self, real: Climb) -> Bool {
  // The first line has the marked move too, and from there on the page makes every move.
  shared = if @branch == :allowed { @start_index + 1 } else { @start_index }

  is_marked(real, @start_index)
    and begin_alike(real, @climb, shared)
    and is_played_by_page(@climb, shared)
    and @is_won_by(real.played[@start_index].move.role) == (@branch == :worked)
}

spec fn Line.is_won_by(self, side: Role) -> Bool {
  (@climb.latest().ending() == :in_bed) == (side == :teenager)
}

// The two climbs are in one house, and are the same for this many moves.
pub spec fn begin_alike(one: Climb, other: Climb, move_count: Int) -> Bool {
  identical(one.house, other.house)
    and 0 <= move_count <= min(one.played.size, other.played.size)
    and (every i in 0..move_count { one.played[i] == other.played[i] })
    and (every i in 0..=move_count { identical(one.standings[i], other.standings[i]) })
}

spec fn is_played_by_page(climb: Climb, from: Size) -> Bool {
  every i in from..climb.played.size {
    best_choice(climb.standings[i])?.move == climb.played[i].move
  }
}

// Makes the page's move for both sides until the night ends. Whoever was ahead wins.
fn play_out(edit climb: Climb) {
  claim terminates
  claim begin_alike(old climb, climb, old climb.played.size)
  claim is_played_by_page(climb, old climb.played.size)
  claim climb.latest().ending() is some(ending)
    and (ending == :in_bed) == can_be_won(climb.house, (old climb).latest())

  while best_choice(climb.latest()) is some(choice) {
    invariant can_be_won(climb.house, climb.latest())
      == can_be_won(climb.house, (old climb).latest())
    decreases climb.latest().position.moves_left()

    spec before = climb.latest()
    proof plays_perfectly(climb.house, before)
    _ = climb.play(choice.move)
    prove before.position.after(choice.move) == climb.latest().position
  }
}

// Does nothing unless the line has such a moment.
pub fn Line.show(edit self, index: Int) {
  claim identical(self, Line { ..old self, shown_index: @shown_index })
  claim @shown_index
    == (if @start_index <= index <= @climb.played.size { index } else { old @shown_index })

  if @start_index <= index <= @climb.played.size { @shown_index = index }
}

// The overspent moves that have led to the moment on show.
pub fn Line.blamed(self) -> List<Int> {
  claim every index in result {
    0 <= index < @shown_index and verdict(@climb, index) == :overspent
  }

  claim every index in 0..@shown_index { verdict(@climb, index) != :overspent or result.has(index) }

  moves_judged(@climb, :overspent).filter(index => index < @shown_index)
}

// The side that made this move can force a win after it, and after no other legal move.
pub fn is_only_move(climb: Climb, index: Int) -> Bool {
  require 0 <= index < climb.played.size
  claim result == every move: Move {
    forces_win(climb.house, climb.standings[index], move) == (move == climb.played[index].move)
  }

  before = climb.standings[index]
  before.choices.all(choice => {
    wins = before.can_afford(choice.reserve) == (choice.move.role == :teenager)
    wins == (choice.move == climb.played[index].move)
  })
}

spec fn forces_win(house: House, before: Standing, move: Move) -> Bool {
  before.position.after(move) is not none
    and before.quiet is some(quiet)
    and is_winnable_after(house, before.position, move, quiet)
      == (before.position.mover == :teenager)
}
