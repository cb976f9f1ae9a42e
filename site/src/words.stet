// The sentences that the page makes from the game.
import ./rules/house { House, Turns, top_stair }
import ./rules/position { Position }

const dawn_minutes = 5 * 60
const minutes_a_turn = 15

pub fn minutes_after_midnight(turns_left: Turns) -> Int {
  dawn_minutes - turns_left * minutes_a_turn
}

pub fn clock(turns_left: Turns) -> Text {
  minutes = minutes_after_midnight(turns_left)
  "{minutes / 60}:{(minutes % 60).zero_pad(2)}"
}

expect clock(0) == "5:00" and clock(15) == "1:15"

pub fn place(stair: Int) -> Text {
  if stair == 0 {
    "the hall"
  } else if stair == top_stair {
    "the top stair"
  } else {
    "stair {stair}"
  }
}

// The picture, for someone who can't see it.
pub fn describe(house: House, position: Position) -> Text {
  "The teenager has reached {place(position.stair)}. The cat is on stair {position.cat}, "
    + "the basket is on stair {position.basket}, and the {position.door.label} door is open "
    + "at stair {position.door.stair}. From the bottom, the boards creak "
    + "{house.creaks.map(creak => "{creak}").join(", ")}."
}
