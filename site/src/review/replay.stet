// Steps through a finished climb. The picture and the meter follow the moment that's chosen here.
import ../rules/climb { Climb }
import ../rules/line { is_marked }
import ../rules/review { last_word, verdict }
import ../session
import ../words
import ./chart { Chart }
import ./explanation { what_it_did }
import ./stepper { Stepper }
import ./why { ShowWhy }

pub view Replay() {
  live index = session.shown_index

  <section class="panel" aria-label="Replay">
    <Chart climb={session.climb} selected={@index} on.select={session.show(value)}/>
    <div class="captions">
      <p class="caption" role="status">{caption(session.climb, @index)}</p>
      // These lie unseen under it, and make room for the longest.
      for moment in 0..=session.climb.played.size {
        <p class="keeps-room" data-caption={caption(session.climb, moment)}></p>
      }
    </div>
    <Stepper is_first={@index == 0} is_last={@index == session.climb.played.size}/>
    if is_marked(session.climb, @index) {
      <ShowWhy index={@index} id="why-selected"/>
    } else if last_word(session.climb) is :slip(_) {
      <span class="button keeps-room"></span>
    }
  </section>
}

fn caption(climb: Climb, index: Int) -> Text {
  choice = climb.played.get(index) else return "Pick a bar to see any moment of the night again."
  time = words.time_of(climb, index)
  need = words.need(choice.move.role, choice.reserve)
  remark = match verdict(climb, index) {
    :still_safe => "{need}. The climb stayed winnable."
    :overspent => "This move overspent: it {what_it_did(climb, index)}."
    :reopened => "{need}. This reopened the climb."
    :still_lost => "{need}. The climb was already lost."
  }

  "{time}, before “{words.event(choice)}”. {remark}"
}
