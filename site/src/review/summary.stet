// How the night ended, and the move that decided it.
import ../progress
import ../rules/invent { NightNumber }
import ../rules/position { Role }
import ../rules/review { last_word }
import ../rules/standing { Ending }
import ../session
import ../words
import ./explanation { explain }
import ./why { ShowWhy }

pub view Summary() {
  live ending = session.climb.latest().ending()

  <section class="panel summary">
    <div class="stack" role="alert">
      <h2 class.caught={@ending != :in_bed}>{headline(@ending, session.mover)}</h2>
      <p class="explanation">{explain(session.climb)}</p>
      if session.win is some(win) {
        <p class="award">{award(win.stars(), progress.stars_for(win.night, win.as_parent))}</p>
      }
    </div>
    if last_word(session.climb) is :slip(index) {
      <div class="offers">
        <ShowWhy index={index} id="why-last-word"/>
        <button class="primary" on.click={if is_deliberate(event) { session.go_back_to(index) }}>
          "Try again from {words.time_of(session.climb, index)}"
        </button>
      </div>
    } else if NightNumber.of(session.night_number + 1) is some(next) {
      <button class="primary" on.click={if is_deliberate(event) { session.open_night(next) }}>
        "Next night"
      </button>
    }
  </section>
}

// The summary appears where the move buttons were, so a double click on the last move may land on
// it.
fn is_deliberate(click: PointerEvent) -> Bool { click.click_count <= 1 }

// A night that has no ending was given up by whoever's turn it was.
table headline(ending: Ending?, mover: Role) -> Str {
  some(:in_bed) | _         => "In bed, and nobody knows."
  some(:heard)  | _         => "The light snaps on."
  some(:dawn)   | _         => "Dawn, and still not in bed."
  none          | :teenager => "The teenager gave up."
  none          | :parent   => "The parent gave up."
}

table award(earned: Int, kept: Int) -> Str {
  2 | _ => "★★ You won without any help."
  _ | 2 => "★☆ You won with help, and keep your two stars from before."
  _ | _ => "★☆ Win without hints or taking back for the second star."
}
