// The nights that have been won in this browser.
import json { Json }
import storage

pub data Win { night: Int, as_parent: Bool, is_unaided: Bool }
Win is Json

data Progress { wins: List<Win> = [] }
Progress is Json

live saved = storage.slot("progress", Progress {})

pub fn record(win: Win) {
  @saved.change(it => if not it.wins.has(win) { it.wins.push(win) })
}

// A win earns one star, or two if it needed no hints and no move was taken back.
pub fn stars(night: Int, as_parent: Bool) -> Int {
  wins = @saved.value.wins.filter(win => win.night == night and win.as_parent == as_parent)
  if wins.any(win => win.is_unaided) { 2 } else { min(wins.size, 1) }
}
