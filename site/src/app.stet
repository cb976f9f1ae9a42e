import icons { Icon }
import widgets/tooltips
import ./commands
import ./panels/help { Help }
import ./panels/meter { Meter }
import ./panels/moves { Moves }
import ./panels/night_picker { NightPicker }
import ./panels/stage { Stage }
import ./review/replay { Replay }
import ./review/steady { SteadyNote }
import ./review/summary { Summary }
import ./review/why { Why }
import ./rules/game { Game }
import ./rules/nights { Cast }
import ./session
import ./sound
import ./words

// Whatever is clicked, every move that could win goes through the function that records a win.
claim never uses Game.play except [session.play]

view Page() {
  <div class="page dark" on.keydown={commands.press(event)}>
    <Masthead/>
    <main class="game" id="game" tabindex="-1">
      <Stage/>
      <div class="sidebar">
        if session.is_playing { <Tonight/> }
        <Meter standing={session.shown}/>
        if session.is_playing {
          <Moves/>
        } else if session.line is some(line) {
          <Why line={line}/>
        } else {
          <Summary/>
          <Replay/>
        }
      </div>
      <div class="toolbar"><Tools/></div>
    </main>
    <tooltips.Tooltips/>
    if commands.popup == :nights { <NightPicker on.close={commands.close()}/> }
    if commands.popup == :help { <Help on.close={commands.close()}/> }
  </div>
}

view Masthead() {
  live sound_label = if sound.is_on { "Turn the sound off" } else { "Turn the sound on" }

  <header class="masthead">
    <h1>"Home After Midnight"</h1>
    <CastPicker/>
    <div class="tools">
      <button class="ghost" aria-label="Nights" on.click={commands.open(:nights)}>
        <Icon name={icons.moon_star}/><span class="wide-only">"Nights"</span>
      </button>
      <button class="ghost" aria-label="Rules" on.click={commands.open(:help)}>
        <Icon name={icons.book_open}/><span class="wide-only">"Rules"</span>
      </button>
      <button
        class="ghost icon"
        aria-label={@sound_label}
        data-tip={@sound_label}
        on.click={sound.toggle()}
      >
        <Icon name={if sound.is_on { icons.volume_2 } else { icons.volume_x }}/>
      </button>
    </div>
  </header>
}

view Tonight() {
  <section class="panel tonight">
    <h2>"Night {session.night_number} · {session.night.title}"</h2>
    <p class="story">{session.night.story}</p>
    <p>{words.goal(session.cast)}</p>
  </section>
}

view CastPicker() {
  <div class="segmented" role="group" aria-label="Play as">
    for cast in Cast.all {
      <button aria-pressed={cast == session.cast} on.click={session.recast(cast)}>
        {cast.label}
      </button>
    }
  </div>
}

view Tools() {
  <div class="tools">
    <button class="ghost" aria-pressed={session.shows_hints} on.click={session.toggle_hints()}>
      <Icon name={icons.flashlight}/>"Hints"
    </button>
    <button
      class="ghost"
      aria-disabled={session.latest_own_move is none}
      on.click={session.take_back()}
    >
      <Icon name={icons.undo_2}/>"Take back"
    </button>
    <button class="ghost" on.click={session.start_over()}>
      <Icon name={icons.rotate_ccw}/>"Start over"
    </button>
    if session.can_give_up {
      <button class="give-up" aria-keyshortcuts="g" on.click={session.give_up()}>
        <Icon name={icons.flag}/>"Give up"
      </button>
    }
  </div>
  if session.shows_hints {
    <SteadyNote is_shown={session.shown.ending() is none}>
      "Under the teenager’s stair, and each within reach, is the safe reserve to have left there. Green suits the teenager, and red the parent."
    </SteadyNote>
  }
}
