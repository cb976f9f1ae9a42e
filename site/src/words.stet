// The sentences that the page makes from the game.
import ./rules/climb { Climb }
import ./rules/house { House, Turns, quiet_cap, top_stair }
import ./rules/nights { Cast }
import ./rules/noise { Noise }
import ./rules/position { Move, Position, Role }
import ./rules/solver { Reserve, hopeless }
import ./rules/standing { Choice, Standing }

const dawn_minutes = 5 * 60
const minutes_a_turn = 15

pub fn minutes_after_midnight(turns_left: Turns) -> Int {
  dawn_minutes - turns_left * minutes_a_turn
}

pub fn clock(turns_left: Turns) -> Text {
  minutes = minutes_after_midnight(turns_left)
  "{minutes / 60}:{(minutes % 60).zero_pad(2)}"
}

expect clock(0) == "5:00" and clock(15) == "1:15"

// The time of the moment after this many moves, which is when the next one is made.
pub fn time_of(climb: Climb, index: Int) -> Text {
  clock(climb.standings[index].position.turns_left)
}

pub fn place(stair: Int) -> Text {
  if stair == 0 { "the hall" } else { "stair {stair}" }
}

// The picture, for someone who can't see it.
pub fn describe(house: House, position: Position) -> Text {
  "The teenager has reached {place(position.stair)}. The cat is on stair {position.cat}, "
    + "the basket is on stair {position.basket}, and the {position.door.label} door is open "
    + "at stair {position.door.stair}. From the bottom, the boards creak "
    + "{house.creaks.map(creak => "{creak}").join(", ")}."
}

pub fn depth_of_sleep(standing: Standing) -> Str {
  if standing.ending() == :dawn { return "Up with the sun" }

  match standing.quiet else return "Wide awake" {
    0..=3 => "One eye open"
    4..=6 => "Sleeping lightly"
    7..=9 => "Fast asleep"
    else => "Dead to the world"
  }
}

pub fn outlook(standing: Standing) -> Text {
  if standing.reserve == hopeless { return "No reserve is safe from here." }
  spare = (standing.quiet else 0) - standing.reserve
  margin = if spare < 0 { "{-spare} short" } else { "{spare} to spare" }
  "Safe reserve {standing.reserve} · {margin}"
}

pub table goal(cast: Cast) -> Str {
  :teenager => "Get to bed by dawn without overdrawing the meter. Hold on to the safe reserve, and there’s always a way."
  :parent   => "Keep them short of the safe reserve. Shift one thing each turn, and never the same one twice running."
  :both     => "One of you climbs, and the other shifts the cat, the basket and the door."
  :neither  => "The page plays both roles, and makes no mistakes."
}

pub table prompt(mover: Role, is_person: Bool) -> Str {
  :teenager | true  => "Your move, teenager"
  :teenager | false => "Someone’s creeping…"
  :parent   | true  => "Your move, parent"
  :parent   | false => "Something’s shifting…"
}

pub table label(move: Move) -> Str {
  :step        => "Step"
  :stretch     => "Stretch"
  :wait        => "Wait"
  :cat_down    => "Cat down"
  :cat_up      => "Cat up"
  :basket_down => "Basket down"
  :basket_up   => "Basket up"
  :door_down   => "Lower door"
  :door_up     => "Higher door"
}

pub const wait_for_hum = "Wait for the hum"

// What a choice does to the meter.
pub fn price(standing: Standing, choice: Choice) -> Text {
  if choice.cost > 0 { return "−{choice.cost}" }
  if choice.cost == 0 or standing.quiet == quiet_cap { "0" } else { "+{-choice.cost}" }
}

pub fn gain(points: Int) -> Text {
  if points == 0 { "0" } else { "+{points}" }
}

pub fn detail(choice: Choice) -> Text {
  match choice.move {
    :step | :stretch => "Stair {choice.to.stair}: {noise_sum(choice.noise)}"
    :wait => "Let the house settle"
    :cat_down | :cat_up => "To stair {choice.to.cat}"
    :basket_down | :basket_up => "To stair {choice.to.basket}"
    :door_down | :door_up => "Open the {choice.to.door.label}"
  }
}

fn noise_sum(noise: Noise) -> Text {
  var sum = "creak {noise.creak}"
  if noise.stretch > 0 { sum += " + stretch {noise.stretch}" }
  if noise.cat > 0 { sum += " + cat {noise.cat}" }
  if noise.door > 0 { sum += " + door {noise.door}" }
  if noise.cover > 0 { sum += " − hum {noise.cover}" }
  sum
}

// Why the side whose turn it is can't make this move.
pub fn refusal(position: Position, move: Move) -> Str {
  if move.role == :parent {
    return if move.obstacle == position.last_shifted {
      "Shifted last turn"
    } else {
      "Nowhere to go"
    }
  }

  if position.stair == top_stair - 1 { "Only one stair is left" } else { "The basket is there" }
}

pub fn event(choice: Choice) -> Text {
  match choice.move {
    :step => "Step to stair {choice.to.stair}"
    :stretch => "Stretch to stair {choice.to.stair}"
    :wait => "Wait"
    :cat_down | :cat_up => "Cat to stair {choice.to.cat}"
    :basket_down | :basket_up => "Basket to stair {choice.to.basket}"
    :door_down | :door_up => "Open the {choice.to.door.label}"
  }
}

// Tells of each side's latest move.
pub fn news(climb: Climb) -> Text {
  if climb.played.is_empty() { return "The front door clicks shut." }
  climb.played[max(climb.played.size - 2, 0)..].map(report).join(" ")
}

fn report(choice: Choice) -> Text {
  match choice.move {
    :step | :stretch if choice.cost == 0 =>
      "A silent {choice.move.name} to stair {choice.to.stair}."
    :step | :stretch => "A {choice.move.name} to stair {choice.to.stair} costs {choice.cost}."
    :wait => "The teenager holds still."
    :cat_down | :cat_up => "The cat pads to stair {choice.to.cat}."
    :basket_down | :basket_up => "The basket turns up on stair {choice.to.basket}."
    :door_down | :door_up => "The {choice.to.door.label} door swings open."
  }
}

pub fn outburst(choice: Choice) -> Str {
  if choice.move == :wait { return "shhh…" }
  if choice.noise.cat > 0 {
    return if choice.cost == 0 { "mew" } else { "MRAOW!" }
  }

  match choice.cost {
    0 => "tiptoe"
    1..=2 => "creak"
    else => "CREEEAK"
  }
}

pub fn need(mover: Role, reserve: Reserve) -> Text {
  if reserve == hopeless { return "No reserve is safe" }
  if mover == :teenager { "Needs {reserve} quiet" } else { "They’d need {reserve}" }
}
