// What each move sounds like, as plain tones for sound.stet to play.
import ./rules/house { House }
import ./rules/standing { Choice, Standing }

// A tone glides through its pitches, which are in hertz. Times are in seconds.
pub data Tone {
  pitches: List<F64>,
  length: F64,
  volume: F64,
  delay: F64 = 0.0,
  // If there's a resonance, the tone is a rasp that's filtered round that pitch.
  resonance: F64? = none,
}

const footfall = Tone { pitches: [130.0, 60.0], length: 0.1, volume: 0.1 }
const tick = Tone { pitches: [900.0], length: 0.04, volume: 0.03 }

const yowl = Tone {
  pitches: [480.0, 820.0, 700.0, 420.0],
  length: 0.6,
  volume: 0.2,
  resonance: 1500.0,
}

const purr = Tone { pitches: [24.0, 28.0], length: 0.5, volume: 0.3, resonance: 180.0 }
const scrape = Tone { pitches: [50.0, 35.0], length: 0.3, volume: 0.2, resonance: 420.0 }
const hinge = Tone { pitches: [300.0, 520.0, 460.0], length: 0.45, volume: 0.06, resonance: 2000.0 }
const hum = Tone { pitches: [60.0], length: 2.4, volume: 0.2, delay: 0.4, resonance: 180.0 }

pub fn tones_for(house: House, choice: Choice, after: Standing) -> List<Tone> {
  var tones: List<Tone> = [tone_of(choice)]
  if choice.noise.cat > 0 { tones.push(yowl) }
  match after.ending() {
    some(:in_bed) => tones += tune([392.0, 494.0, 587.0, 784.0])
    some(:heard | :dawn) => tones += tune([311.0, 294.0, 277.0, 208.0])
    none => if choice.move.role == :teenager and house.is_humming(choice.to.turns_left) {
      tones.push(hum)
    }
  }

  tones
}

fn tone_of(choice: Choice) -> Tone {
  match choice.move {
    :step | :stretch => if choice.cost == 0 { footfall } else { creak(F64(choice.cost)) }
    :wait => tick
    :cat_down | :cat_up => purr
    :basket_down | :basket_up => scrape
    :door_down | :door_up => hinge
  }
}

fn creak(loudness: F64) -> Tone {
  Tone {
    pitches: [28.0, 70.0 + 14.0 * loudness, 45.0],
    length: 0.25 + 0.07 * loudness,
    volume: 0.3 + 0.06 * loudness,
    resonance: 850.0,
  }
}

fn tune(notes: [F64]) -> List<Tone> {
  List.filled_by(notes.size, index => Tone {
    pitches: [notes[index]],
    length: 0.4,
    volume: 0.07,
    delay: 0.6 + 0.2 * F64(index),
  })
}
