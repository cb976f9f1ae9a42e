// How the night ended, and the move that decided it.
import ../rules/climb { Climb }
import ../rules/invent { NightNumber }
import ../rules/review { moves_judged }
import ../rules/solver { hopeless }
import ../rules/standing { Choice, Ending, Standing }
import ../rules/strategy { best_choice }
import ../session
import ../words

pub view Summary(ending: Ending) {
  live decisive = decisive_move(session.climb)

  <section class="panel summary">
    <div class="stack" role="alert">
      <h2 class.caught={ending != :in_bed}>{headline(ending)}</h2>
      <p class="explanation">{explain(session.climb, @decisive)}</p>
      if session.has_won {
        <p class="award">
          if session.has_had_help {
            "★☆ Win without hints or taking back for the second star."
          } else {
            "★★ You won without any help."
          }
        </p>
      }
    </div>
    if @decisive is some(index) {
      <button class="primary" on.click={if is_deliberate(event) { session.go_back_to(index) }}>
        "Try again from {words.clock(session.climb.standings[index].position.turns_left)}"
      </button>
    } else if NightNumber.of(session.night_number + 1) is some(next) {
      <button class="primary" on.click={if is_deliberate(event) { session.open_night(next) }}>
        "Next night"
      </button>
    }
  </section>
}

// The summary appears where the move buttons were, so a double click on the last move may land on
// it.
fn is_deliberate(click: PointerEvent) -> Bool { click.click_count <= 1 }

table headline(ending: Ending) -> Str {
  :in_bed => "In bed, and nobody knows."
  :heard  => "The light snaps on."
  :dawn   => "Dawn, and still not in bed."
}

// The winner was ahead from this move on. There isn't one if they were ahead all night.
fn decisive_move(climb: Climb) -> Int? {
  moves_judged(climb, if climb.now().is_safe() { :reopened } else { :overspent }).last()
}

fn explain(climb: Climb, decisive: Int?) -> Text {
  if decisive is some(index) {
    return explain_slip(climb.standings[index], climb.played[index])
  }

  if climb.now().is_safe() {
    return "Every move kept the climb winnable, so there’s nothing to blame."
  }

  "The climb was never winnable, so no step is to blame."
}

fn explain_slip(before: Standing, played: Choice) -> Text {
  better = best_choice(before) else panic("a move was made after the climb had ended")
  opening = "At {words.clock(before.position.turns_left)} the meter held {before.quiet else 0}."

  match played.move.role {
    :teenager => "{opening} “{words.event(played)}” overspent: it needed {amount(played)}. "
      + "“{words.event(better)}” needed only {amount(better)}."
    :parent => "{opening} “{words.event(played)}” reopened the climb, which then needed only {amount(played)}. "
      + "After “{words.event(better)}” it would have needed {amount(better)}."
  }
}

fn amount(choice: Choice) -> Text {
  if choice.reserve == hopeless { "more than any meter holds" } else { "{choice.reserve}" }
}
