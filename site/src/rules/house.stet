// What stays the same all night: the boards, the refrigerator and the meter's limits.

// Stair 0 is the hall, and the top stair is the teenager's bedroom.
pub const top_stair = 12
pub const quiet_cap = 12
pub const longest_night = 15

pub type Stair = Int where 0 <= it <= top_stair
pub type Creak = Int where 0 <= it <= 4
pub type Quiet = Int where 0 <= it <= quiet_cap
pub type Turns = Int where 0 <= it <= longest_night

pub data House {
  // There's a creak for each stair from the first to the top. The hall is silent.
  creaks: [Creak; top_stair],
  // The refrigerator hums whenever this many turns are left before dawn.
  hums: List<Turns>,
}

pub fn House.creak(self, stair: Stair) -> Creak {
  if stair == 0 { 0 } else { @creaks[stair - 1] }
}

pub fn House.is_humming(self, turns_left: Turns) -> Bool { @hums.has(turns_left) }

// The first turn after this one on which the refrigerator hums. Dawn isn't a turn.
pub fn House.next_hum(self, turns_left: Turns) -> Turns? {
  claim if result is some(hum) { 0 < hum < turns_left and @hums.has(hum) }
  claim every turn in (result else 0) + 1..turns_left { not @hums.has(turn) }

  for turn in reverse 1..turns_left {
    if @is_humming(turn) { return turn }
  }

  none
}

pub table Door | stair: Stair | label: Str {
  kitchen      | 2            | "kitchen"
  study        | 6            | "study"
  bathroom     | 10           | "bathroom"
}

// An open door carries sound from its own stair, and from the one on either side.
pub fn Door.hears(self, stair: Stair) -> Bool { @stair - 1 <= stair <= @stair + 1 }
