import icons { Icon }
import ./panels/meter { Meter }
import ./panels/moves { Moves }
import ./panels/timeline { Timeline }
import ./rules/nights { Cast }
import ./scene/scene { Scene }
import ./session

view Page() {
  <div class="page dark">
    <header class="masthead">
      <h1>"Home After Midnight"</h1>
      <CastPicker/>
    </header>
    <main class="game">
      <div class="stage">
        <Scene house={session.night.house} standing={session.now}><g></g></Scene>
        <Timeline night={session.night} turns_left={session.now.position.turns_left}/>
      </div>
      <div class="sidebar" tabindex="-1">
        <Meter standing={session.now}/>
        if session.is_playing { <Moves/> }
        <Tools/>
      </div>
    </main>
  </div>
}

view CastPicker() {
  <div class="segmented" role="group" aria-label="Play as">
    for cast in Cast.all {
      <button aria-pressed={cast == session.cast} on.click={session.recast(cast)}>
        {cast.label}
      </button>
    }
  </div>
}

view Tools() {
  <div class="tools">
    <button class="ghost" on.click={session.start_over()}>
      <Icon name={icons.rotate_ccw}/>"Start over"
    </button>
  </div>
}
