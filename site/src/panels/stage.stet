// The picture of the moment that's being played or replayed, with the timeline under it.
import ../rules/climb { Climb }
import ../rules/review { moves_judged }
import ../rules/standing { Choice }
import ../scene/overlays { Blames, Outburst, StairReserves, Targets }
import ../scene/scene { Scene }
import ../session
import ../words
import ./timeline { Timeline }

pub view Stage() {
  live latest_step = match session.line {
    some(line) => step_before(line.climb, line.shown_index)
    none => step_before(session.climb, session.shown_index)
  }

  <div class="stage" class.imagined={session.line is not none}>
    <Scene house={session.night.house} standing={session.shown}>
      if session.line is some(line) {
        <Blames climb={line.climb} blamed={line.blamed()}/>
      } else if not session.is_playing {
        <Blames climb={session.climb} blamed={moves_judged(session.climb, :overspent)}/>
      }
      if session.shows_hints and session.shown.ending() is none {
        <StairReserves standing={session.shown}/>
      }
      if session.is_persons_turn {
        <Targets standing={session.shown} on.choose={session.attempt(value)}/>
      }
      if @latest_step is some(choice) { <Outburst choice={choice} key={choice.to.turns_left}/> }
    </Scene>
    // These lie over the picture, so that no button moves when they come or go.
    <div class="memos">
      <div role="status">
        if session.is_picked_up { <p class="memo">"Picked up where you left off."</p> }
        if session.waiting_until is some(until) {
          <p class="memo waiting">"Waiting for the hum, until {words.clock(until)}."</p>
        }
        if session.line is some(line) {
          <p class="memo what-if">"{line.branch.label}: not the real game"</p>
        }
      </div>
      if session.is_unsaved {
        <p class="memo unsaved" role="alert">"This game couldn’t be saved."</p>
      }
    </div>
    <Timeline night={session.night} turns_left={session.shown.turn_on_clock()}/>
  </div>
}

fn step_before(climb: Climb, moment: Int) -> Choice? {
  climb.played[..moment].last_where(choice => choice.move.role == :teenager)
}
