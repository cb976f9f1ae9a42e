// The nights that have been won in this browser.
import storage
import ./rules/game { Game }
import ./rules/stars { Progress }

live saved = storage.slot("progress", Progress {})

// This takes the game, so that the only win that can be kept is the one that it announces.
pub fn record(played: Game) {
  if played.win() is some(win) { @saved.change(it => it.add(win)) }
}

pub fn stars_for(night: Int, as_parent: Bool) -> Int { @saved.value.stars(night, as_parent) }
