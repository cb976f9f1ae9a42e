import icons { Icon }
import ./panels/meter { Meter }
import ./panels/moves { Moves }
import ./panels/timeline { Timeline }
import ./review/summary { Summary }
import ./rules/nights { Cast }
import ./rules/review { moves_judged }
import ./scene/overlays { Blame, Outburst, StairReserves, Targets }
import ./scene/scene { Scene }
import ./session

view Page() {
  <div class="page dark">
    <header class="masthead">
      <h1>"Home After Midnight"</h1>
      <CastPicker/>
    </header>
    <main class="game">
      <Stage/>
      <div class="sidebar" tabindex="-1">
        <Meter standing={session.now}/>
        if session.now.ending() is some(ending) { <Summary ending={ending}/> } else { <Moves/> }
        <Tools/>
      </div>
    </main>
  </div>
}

view Stage() {
  live latest_step = session.climb.played.last_where(choice => choice.move.role == :teenager)

  <div class="stage">
    <Scene house={session.night.house} standing={session.now}>
      if session.shows_reserves and session.is_playing { <StairReserves standing={session.now}/> }
      if session.is_persons_turn {
        <Targets standing={session.now} on.choose={session.attempt(value)}/>
      }
      if @latest_step is some(choice) { <Outburst choice={choice} key={choice.to.turns_left}/> }
      if not session.is_playing {
        for index in moves_judged(session.climb, :overspent) {
          <Blame
            from={session.climb.standings[index].position}
            choice={session.climb.played[index]}
          />
        }
      }
    </Scene>
    <Timeline night={session.night} turns_left={session.now.position.turns_left}/>
  </div>
}

view CastPicker() {
  <div class="segmented" role="group" aria-label="Play as">
    for cast in Cast.all {
      <button aria-pressed={cast == session.cast} on.click={session.recast(cast)}>
        {cast.label}
      </button>
    }
  </div>
}

view Tools() {
  <div class="tools">
    <button
      class="ghost"
      aria-pressed={session.shows_reserves}
      on.click={session.toggle_reserves()}
    >
      <Icon name={icons.flashlight}/>"Hints"
    </button>
    <button
      class="ghost"
      aria-disabled={session.latest_own_move is none}
      on.click={session.take_back()}
    >
      <Icon name={icons.undo_2}/>"Take back"
    </button>
    <button class="ghost" on.click={session.start_over()}>
      <Icon name={icons.rotate_ccw}/>"Start over"
    </button>
  </div>
  if session.shows_reserves and session.is_playing {
    <small class="muted">
      "Under each stair is the safe reserve for a teenager who stood there right now. It’s green if the meter holds that much."
    </small>
  }
}
