// The nights that can be played. They were picked from many random houses, for being open to more
// than one good line of play.
import ./climb { Climb }
import ./house { House, Quiet, Turns }
import ./position { Position, Role }

pub data Night {
  title: Text,
  story: Text,
  house: House,
  start: Position,
  // What's on the meter when a person climbs. It's at least the safe reserve.
  deep_sleep: Quiet,
  // What's on the meter when the page climbs against a person. It's less than the safe reserve.
  light_sleep: Quiet,
}

pub const nights: List<Night> = [
  Night {
    title: "The movie ran late",
    story: "It was a double feature. Nobody said that it was a double feature.",
    house: House { creaks: [0, 3, 1, 1, 1, 0, 2, 2, 1, 0, 0, 3], hums: [11, 10, 7, 6, 3, 2] },
    start: Position { cat: 8, basket: 6, door: :bathroom, turns_left: 12 },
    deep_sleep: 11,
    light_sleep: 2,
  },
  Night {
    title: "Band practice",
    story: "One more run through the bridge turned into eleven.",
    house: House { creaks: [3, 0, 0, 0, 1, 1, 2, 3, 2, 1, 0, 1], hums: [11, 8, 7, 4, 3] },
    start: Position { cat: 9, basket: 5, door: :study, turns_left: 11 },
    deep_sleep: 11,
    light_sleep: 4,
  },
  Night {
    title: "The last bus",
    story: "It left on time, for once, and the walk home was six miles.",
    house: House { creaks: [4, 2, 0, 2, 0, 2, 1, 3, 3, 1, 0, 1], hums: [12, 11, 8, 7, 4, 3] },
    start: Position { cat: 6, basket: 9, door: :bathroom, turns_left: 14 },
    deep_sleep: 9,
    light_sleep: 4,
  },
  Night {
    title: "The new refrigerator",
    story: "It won an award for being quiet, which is terrible news.",
    house: House { creaks: [3, 1, 2, 0, 2, 4, 1, 0, 0, 0, 0, 1], hums: [11, 7, 3] },
    start: Position { cat: 7, basket: 6, door: :study, turns_left: 11 },
    deep_sleep: 12,
    light_sleep: 7,
  },
  Night {
    title: "“Studying at Sam’s”",
    story: "Sam moved to another state in March.",
    house: House { creaks: [1, 2, 1, 3, 2, 0, 0, 3, 1, 4, 0, 0], hums: [15, 12, 9, 6, 3] },
    start: Position { cat: 4, basket: 8, door: :bathroom, turns_left: 15 },
    deep_sleep: 8,
    light_sleep: 5,
  },
  Night {
    title: "Already grounded",
    story: "There’s no room for a single mistake, on either side.",
    house: House { creaks: [3, 0, 0, 1, 2, 2, 3, 0, 0, 1, 1, 1], hums: [12, 11, 8, 7, 4, 3] },
    start: Position { cat: 4, basket: 3, door: :study, turns_left: 12 },
    deep_sleep: 6,
    light_sleep: 5,
  },
]

// Who is played by a person. The page plays anyone else.
pub table Cast | label: Str {
  teenager     | "Teenager"
  parent       | "Parent"
  both         | "Two players"
  neither      | "Watch"
}

pub table Cast.has(self, role: Role) -> Bool {
  :teenager or :both | :teenager => true
  :parent or :both   | :parent   => true
  _                  | _         => false
}

// The page never makes a mistake, so whoever plays against it is given the side that can win.
pub fn Night.begin(self, cast: Cast) -> Climb {
  claim identical(result.house, @house)
    and result.played.is_empty()
    and result.latest().position == @start
  claim result.latest().quiet == (if cast == :parent { @light_sleep } else { @deep_sleep })

  Climb(@house, @start, if cast == :parent { @light_sleep } else { @deep_sleep })
}
