// A whole game, from the front door to wherever it has got.
import ./house { House, Quiet, Turns, quiet_cap, top_stair }
import ./noise { spend }
import ./position { Move, Position }
import ./solver { Solver }
import ./standing { Choice, Standing, appraise, is_accurate, is_choice }
import ./waiting { Waiting }
import ./winnable { is_winnable }

// The choice `played[i]` led from `standings[i]` to `standings[i + 1]`.
pub type Climb {
  pub readonly house: House,
  pub readonly standings: List<Standing>,
  pub readonly played: List<Choice>,
  solver: Solver,
}
  claim identical(@solver.house, @house)
  claim @standings.size == @played.size + 1
  claim every standing in @standings { is_accurate(@house, standing) }
  claim every i in 0..@played.size {
    leads_to(@house, @standings[i], @played[i], @standings[i + 1])
  }

spec fn leads_to(house: House, before: Standing, choice: Choice, after: Standing) -> Bool {
  is_choice(house, before.position, choice)
    and after.position == choice.to
    and before.quiet is some(quiet)
    and after.quiet == spend(quiet, choice.cost)
}

pub proof fn reserves_foretell(house: House, before: Standing, choice: Choice, after: Standing) {
  require is_accurate(house, before) and is_accurate(house, after)
  require leads_to(house, before, choice, after)
  claim after.is_safe() == before.can_afford(choice.reserve)
  claim if before.is_safe() and choice.move.role == :parent { after.is_safe() }
  claim if after.is_safe() and choice.move.role == :teenager { before.is_safe() }

  if before.quiet is some(quiet) {
    prove before.is_safe() == is_winnable(house, before.position, quiet)
  }
}

// Whoever goes to a stair needs just the reserve that was shown for it, and is safe there exactly
// when it said that they would be.
pub proof fn stairs_foretell(house: House, before: Standing, choice: Choice, after: Standing) {
  require is_accurate(house, before) and is_accurate(house, after)
  require leads_to(house, before, choice, after)
  require before.position.stair < after.position.stair < top_stair
  claim before.stair_reserves.get(after.position.stair) == after.reserve
  claim before.is_stair_safe(after.position.stair) == after.is_safe()

  reserves_foretell(house, before, choice, after)
}

pub fn Climb.new(house: House, start: Position, quiet: Quiet) -> Climb {
  claim result.played.is_empty()
    and result.latest().position == start
    and result.latest().quiet == quiet
  claim identical(result.house, house)

  var solver = Solver(house)
  first = appraise(edit solver, start, quiet)
  Climb { house, standings: [first], played: [], solver }
}

// The last moment on record. Its reserves are for a teenager who is free to move, so they're false
// while one is waiting for the hum. Show `Game.shown` instead.
pub fn Climb.latest(self) -> read Standing { @standings[@played.size] }

// Returns false if the move isn't legal, or the climb has ended.
pub fn Climb.play(edit self, move: Move) -> Bool {
  spec before = (old self).latest()
  claim result == (before.ending() is none and before.position.after(move) is not none)
  claim if not result { identical(self, old self) }
  claim if result {
    @standings == old @standings + [@latest()] and @played.last()?.move == move
  }

  // Only a step or a stretch can wake the house.
  claim if result {
    before.position.after(move) == @latest().position
      and (move is :step | :stretch or @latest().quiet is not none)
  }

  // A shift leaves the meter alone, and a wait adds a point if there's room.
  claim if result and move.role == :parent { @latest().quiet == before.quiet }
  claim if result and move == :wait and before.quiet is some(quiet) {
    @latest().quiet == min(quiet + 1, quiet_cap)
  }

  // Whoever was told that they had enough still has enough, whatever the parent does.
  claim if before.is_safe() and move.role == :parent { @latest().is_safe() }

  // A move leaves the climb safe exactly when its own reserve said that it would.
  claim if before.choice(move) is some(choice) {
    @latest().is_safe() == before.can_afford(choice.reserve)
  }

  choice = @latest().choice(move) else return false
  quiet = @latest().quiet else return false
  after = appraise(edit @solver, choice.to, spend(quiet, choice.cost))
  proof reserves_foretell(@house, before, choice, after)
  @standings.push(after)
  @played.push(choice)
  true
}

// How things stand now, if the teenager will only wait until this many turns are left.
pub fn Climb.appraise_waiting(edit self, until: Turns) -> Waiting {
  claim result.until == until and result.is_accurate(@house, @latest())
  claim identical(self, Climb { ..old self, solver: @solver })

  Waiting(edit @solver, @standings[@played.size], until)
}

// Goes back to how things stood after this many moves.
pub fn Climb.rewind(edit self, move_count: Int) {
  require 0 <= move_count <= @played.size
  claim @standings == (old @standings)[..move_count + 1]
  claim @played == (old @played)[..move_count]

  @standings.truncate(move_count + 1)
  @played.truncate(move_count)
}

// Someone who trusts the reserves is never left without a safe move, and can only finish in bed.
pub proof fn trust_is_repaid(climb: Climb) {
  require climb.latest().is_safe()

  spec now = climb.latest()
  claim if now.ending() is some(ending) { ending == :in_bed }
  claim if now.ending() is none {
    any choice in now.choices { now.can_afford(choice.reserve) }
  }
}
