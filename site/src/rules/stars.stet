// What a win is worth, and the stars that a list of wins adds up to.
import json { Json }

pub data Win { night: Int, as_parent: Bool, is_unaided: Bool }
Win is Json

// A win earns one star, or two if it needed no hints and no move was taken back.
pub fn Win.stars(self) -> Int {
  if @is_unaided { 2 } else { 1 }
}

pub data Progress { wins: List<Win> = [] }
Progress is Json

pub fn Progress.add(edit self, win: Win) {
  // That night and role keep their best result, and no other changes.
  claim every night: Int {
    every as_parent: Bool {
      had = (old self).stars(night, as_parent)
      is_won = night == win.night and as_parent == win.as_parent
      @stars(night, as_parent) == (if is_won { max(had, win.stars()) } else { had })
    }
  }

  if not @wins.has(win) { @wins.push(win) }
}

pub fn Progress.stars(self, night: Int, as_parent: Bool) -> Int {
  claim (result == 0) == (every win in @wins { win.night != night or win.as_parent != as_parent })

  if @wins.has(Win { night, as_parent, is_unaided: true }) { return 2 }
  if @wins.has(Win { night, as_parent, is_unaided: false }) { 1 } else { 0 }
}
