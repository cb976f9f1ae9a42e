// The buttons that step through the replay or a line, on either side of their children.
import icons { Icon }
import ../session

pub view Stepper(is_first: Bool, is_last: Bool, children: view()) {
  <div class="tools">
    <button
      class="icon"
      aria-label="Earlier"
      aria-disabled={is_first}
      on.click={session.step_by(-1)}
    >
      <Icon name={icons.chevron_left}/>
    </button>
    children()
    <button class="icon" aria-label="Later" aria-disabled={is_last} on.click={session.step_by(1)}>
      <Icon name={icons.chevron_right}/>
    </button>
  </div>
}
