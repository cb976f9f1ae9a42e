// The nights that have been won in this browser.
import storage
import ./rules/stars { Progress, Win }

live saved = storage.slot("progress", Progress {})

pub fn record(win: Win) { @saved.change(it => it.add(win)) }

pub fn stars_for(night: Int, as_parent: Bool) -> Int { @saved.value.stars(night, as_parent) }

pub fn nights_won() -> List<Int> {
  var numbers = List<Int>()
  for win in @saved.value.wins {
    if not numbers.has(win.night) { numbers.push(win.night) }
  }

  numbers.sorted()
}
