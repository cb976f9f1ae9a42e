// Steps through a finished climb. The picture and the meter follow the moment that's chosen here.
import icons { Icon }
import ../rules/climb { Climb }
import ../rules/review { verdict }
import ../session
import ../words
import ./chart { Chart }
import ./clicks { is_deliberate }
import ./explanation { what_it_did }

pub view Replay() {
  live index = session.shown_index
  live is_last = @index == session.climb.played.size

  <section class="panel" aria-label="Replay">
    <Chart climb={session.climb} selected={@index} on.select={session.show(value)}/>
    <p class="caption" role="status">{caption(session.climb, @index)}</p>
    <div class="tools">
      <button
        class="icon"
        aria-label="Earlier"
        aria-disabled={@index == 0}
        on.click={session.show(@index - 1)}
      >
        <Icon name={icons.chevron_left}/>
      </button>
      <button
        aria-disabled={session.shown.ending() is not none}
        on.click={if is_deliberate(event) { session.go_back_to(@index) }}
      >
        "Play on from here"
      </button>
      <button
        class="icon"
        aria-label="Later"
        aria-disabled={@is_last}
        on.click={session.show(@index + 1)}
      >
        <Icon name={icons.chevron_right}/>
      </button>
    </div>
  </section>
}

fn caption(climb: Climb, index: Int) -> Text {
  choice = climb.played.get(index) else return "Pick a bar to see any moment of the night again."
  time = words.clock(climb.standings[index].position.turns_left)
  remark = match verdict(climb, index) {
    :still_safe => "{words.need(choice)}. The climb stayed winnable."
    :overspent => "This move overspent: it {what_it_did(climb, index)}."
    :reopened => "{words.need(choice)}. This reopened the climb."
    :still_lost => "{words.need(choice)}. The climb was already lost."
  }

  "{time}, before “{words.event(choice)}”. {remark}"
}
