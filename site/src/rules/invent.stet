// Makes up a night from its number, so that the same number is the same night for everyone.
import random
import ./house { Creak, Door, House, Turns, longest_night, top_stair }
import ./nights { Night, nights }
import ./position { Perch, Position }
import ./solver { Solver }
import ./winnable { is_winnable }

pub const last_night = 9999
pub type NightNumber = Int where 1 <= it <= last_night

const excuses: List<(Text, Text)> = [
  ("Flat tire", "On a bicycle that’s been in the garage since June."),
  ("The meteor shower", "It was educational. It was also cloudy."),
  ("Phone died", "And so, it seems, did every clock in town."),
  ("One more round", "The dragon was nearly dead for three hours."),
  ("Pancakes", "The diner never closes, so there was no natural moment to leave."),
  ("A lost dog", "It turned out to know exactly where it lived."),
  ("Saying goodbye", "It began at eleven, on the porch."),
]

pub fn night_numbered(number: NightNumber) -> Night {
  claim not result.start.is_over()

  if number <= nights.size { nights[number - 1] } else { invent(number) }
}

// The page is held up while each house is solved. No number needs more than this many, as
// invent.tests shows by trying them all.
const most_houses = 6

fn invent(number: NightNumber) -> Night {
  claim terminates

  // A person can win it in either role.
  claim is_winnable(result.house, result.start, result.deep_sleep)
  claim not is_winnable(result.house, result.start, result.light_sleep)

  (title, story) = excuses[number % excuses.size]
  var rng = random.new(number)
  for _ in 0..most_houses {
    house = invent_house(edit rng)
    start = invent_start(edit rng)
    var solver = Solver(house)
    reserve = solver.reserve(start)
    if 3 <= reserve <= 10 {
      return Night { title, story, house, start, deep_sleep: reserve + 2, light_sleep: reserve - 3 }
    }
  }

  panic("no house suits this night")
}

fn invent_house(edit rng: random.Rng) -> House {
  var creaks: [Creak; top_stair] = [0, 0, 0, 0, 1, 1, 1, 2, 2, 2, 3, 4]
  rng.shuffle(edit creaks)
  (period, length) = if rng.below(3) == 0 { (3, 1) } else { (4, 2) }
  offset = rng.below(period)
  var hums = List<Turns>()
  for turn in 1..=longest_night {
    if (turn + offset) % period < length { hums.push(turn) }
  }

  House { creaks, hums }
}

fn invent_start(edit rng: random.Rng) -> Position {
  var perches: List<Perch> = [3, 4, 5, 6, 7, 8, 9, 10]
  rng.shuffle(edit perches)
  Position {
    cat: perches[0],
    basket: perches[1],
    door: Door.all[rng.below(Door.all.size)],
    turns_left: 12 + rng.below(3),
  }
}
