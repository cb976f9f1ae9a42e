// The buttons that step through the replay or a line, and play on from it.
import icons { Icon }
import ../session

pub view Stepper(is_first: Bool, is_last: Bool) {
  <div class="tools">
    <button
      class="icon"
      aria-label="Earlier"
      aria-disabled={is_first}
      on.click={session.step_by(-1)}
    >
      <Icon name={icons.chevron_left}/>
    </button>
    <button aria-disabled={session.shown.ending() is not none} on.click={session.play_on()}>
      "Play on from here"
    </button>
    <button class="icon" aria-label="Later" aria-disabled={is_last} on.click={session.step_by(1)}>
      <Icon name={icons.chevron_right}/>
    </button>
  </div>
}
