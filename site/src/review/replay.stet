// Steps through a finished climb. The picture and the meter follow the moment that's chosen here.
import ../rules/climb { Climb }
import ../rules/line { is_marked }
import ../rules/review { last_word, verdict }
import ../session
import ../words
import ./chart { Chart }
import ./explanation { what_it_did }
import ./steady { RoomForButton, SteadyCaption }
import ./stepper { Stepper }
import ./why { ShowWhy }

pub view Replay() {
  live index = session.shown_index
  live captions =
    List.filled_by(session.climb.standings.size, moment => caption(session.climb, moment))

  <section class="panel" aria-label="Replay">
    <Chart climb={session.climb} selected={@index} on.select={session.show(value)}/>
    <SteadyCaption captions={@captions} index={@index}/>
    <Stepper is_first={@index == 0} is_last={@index == session.climb.played.size}/>
    if is_marked(session.climb, @index) {
      <ShowWhy index={@index} id="why-selected"/>
    } else if last_word(session.climb) is :slip(_) {
      // Another moment has Show why.
      <RoomForButton/>
    }
  </section>
}

fn caption(climb: Climb, index: Int) -> Text {
  choice = climb.played.get(index) else return "Pick a bar to see any moment of the night again."
  time = words.time_of(climb, index)
  need = words.need(choice.move.role, choice.reserve)
  remark = match verdict(climb, index) {
    :still_safe => "{need}. The climb stayed winnable."
    :overspent => "This move overspent: it {what_it_did(climb, index)}."
    :reopened => "{need}. This reopened the climb."
    :still_lost => "{need}. The climb was already lost."
  }

  "{time}, before “{words.event(choice)}”. {remark}"
}
