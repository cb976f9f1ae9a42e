// The rules, in a dialog. Their numbers come from the code that applies them.
import icons { Icon }
import widgets/dialog
import widgets/shortcuts
import ../commands
import ../rules/house { quiet_cap, top_stair }
import ../rules/noise { cat_noise, door_noise, hum_cover, stretch_noise, wait_recovery }

pub view Help(on.close) {
  <dialog.Dialog class="roomy" aria-label="House rules" on.close={on.close()}>
    <header class="tools">
      <h2>"House rules"</h2>
      <button class="ghost icon" aria-label="Close" on.click={on.close()}>
        <Icon name={icons.x}/>
      </button>
    </header>
    <p>
      "The teenager has to reach stair {top_stair} by dawn. Every noise comes off the meter. "
      "The house sleeps on at 0, but a noise that’s more than what’s left wakes it."
    </p>
    <div class="columns">
      <TeenagersRules/>
      <ParentsRules/>
    </div>
    <div>
      <h3>"The safe reserve"</h3>
      <p>
        "This is the least quiet with which the teenager can get to bed, whatever the parent does. "
        "With any less, a parent who makes no mistakes always wins. The page makes none, "
        "so you start each night on the side that can win. If you lose, it shows you where. "
        "Once you can’t force a win, you may give up and go straight to that."
      </p>
    </div>
    <div class="wide-only">
      <h3>"Keys"</h3>
      <shortcuts.Sheet class="keys" commands={commands.available}/>
    </div>
  </dialog.Dialog>
}

view TeenagersRules() {
  <div>
    <h3>"The teenager makes one move"</h3>
    <ul>
      <li><b>"Step"</b>" up one stair, and pay its creak."</li>
      <li><b>"Stretch"</b>" over a stair, and pay the next one’s creak plus {stretch_noise}."</li>
      <li><b>"Wait,"</b>" and get {wait_recovery} back, up to {quiet_cap}."</li>
      <li>
        <b>"The refrigerator’s hum"</b>
        " covers up to {hum_cover} of a move’s noise. The timeline shows when."
      </li>
      <li><b>"Wait for the hum"</b>" waits on each turn until the next one that hums."</li>
    </ul>
  </div>
}

view ParentsRules() {
  <div>
    <h3>"Then the parent must shift one thing"</h3>
    <ul>
      <li><b>"The cat"</b>" goes to the next empty stair. Landing on it adds {cat_noise}."</li>
      <li><b>"The basket"</b>" moves in the same way. Nobody can land on it."</li>
      <li>
        <b>"The open door"</b>
        " is swapped for the next one. It adds {door_noise} on the three stairs that it lights."
      </li>
      <li>"It can’t be the same thing twice running."</li>
    </ul>
  </div>
}
