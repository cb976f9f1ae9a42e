// Where everyone stands, and which moves are legal. What a move costs is in noise.stet.
import json { Json }
import ./house { Door, Stair, Turns, top_stair }

pub type Role = teenager | parent
pub type Obstacle = cat | basket | door

// The cat and the basket stay out of the hall and the bedroom.
pub type Perch = Int where 1 <= it < top_stair

pub table Move | role: Role | obstacle: Obstacle? {
  step         | :teenager  | none
  stretch      | :teenager  | none
  wait         | :teenager  | none
  cat_down     | :parent    | :cat
  cat_up       | :parent    | :cat
  basket_down  | :parent    | :basket
  basket_up    | :parent    | :basket
  door_down    | :parent    | :door
  door_up      | :parent    | :door
}

Move is Json

pub data Position {
  stair: Stair = 0,
  cat: Perch,
  basket: Perch,
  door: Door,
  turns_left: Turns,
  mover: Role = :teenager,
  last_shifted: Obstacle? = none,
}

pub fn Position.is_in_bed(self) -> Bool { @stair == top_stair }
pub fn Position.is_over(self) -> Bool { @is_in_bed() or @turns_left == 0 }

// The most moves that the two sides can still make between them.
pub fn Position.moves_left(self) -> Int {
  2 * @turns_left + (if @mover == :parent { 1 } else { 0 })
}

// Returns none if the move isn't legal here.
pub fn Position.after(self, move: Move) -> Position? {
  claim if result is some(next) {
    next.mover != @mover and next.moves_left() == @moves_left() - 1
  }

  // Nobody ends up in the basket.
  claim if result is some(next) and @basket != @stair and @basket != @cat {
    next.basket != next.stair and next.basket != next.cat
  }

  if @is_over() or move.role != @mover { return none }
  if @mover == :parent and move.obstacle == @last_shifted { return none }

  var next = self
  match move {
    :stretch => next.stair = try @landing(2)
    :step => next.stair = try @landing(1)
    :wait => {}
    :cat_down => next.cat = try @free_stair(@cat, -1)
    :cat_up => next.cat = try @free_stair(@cat, 1)
    :basket_down => next.basket = try @free_stair(@basket, -1)
    :basket_up => next.basket = try @free_stair(@basket, 1)
    :door_down => next.door = try Door.all.get(Int(@door) - 1)
    :door_up => next.door = try Door.all.get(Int(@door) + 1)
  }

  match @mover {
    :teenager => Position { ..next, mover: :parent, turns_left: @turns_left - 1 }
    :parent => Position { ..next, mover: :teenager, last_shifted: move.obstacle }
  }
}

type Stride = Int where -1 <= it <= 2

fn Position.landing(self, stride: Stride) -> Stair? {
  if @stair + stride == @basket { none } else { Stair.of(@stair + stride) }
}

// The nearest empty stair in one direction. At most two things can be in the way.
fn Position.free_stair(self, from: Perch, direction: Stride) -> Perch? {
  var stair = from + direction
  if @is_occupied(stair) { stair += direction }
  if @is_occupied(stair) { stair += direction }
  Perch.of(stair)
}

fn Position.is_occupied(self, stair: Int) -> Bool {
  stair == @stair or stair == @cat or stair == @basket
}

// The parent isn't allowed to pass, so the game depends on there always being something to shift.
pub proof fn nobody_is_ever_stuck(position: Position) {
  require not position.is_over()
  claim any move: Move { position.after(move) is not none }
}
