// The dialog for choosing a night.
import icons { Icon }
import widgets/dialog
import ../progress
import ../rules/house { House }
import ../rules/invent { NightNumber, last_night }
import ../rules/nights { nights }
import ../session

pub view NightPicker(on.close) {
  fn choose(number: NightNumber) {
    if number != session.night_number or not session.is_playing { session.open_night(number) }
    on.close()
  }

  <dialog.Dialog class="roomy" aria-label="Choose a night" on.close={on.close()}>
    <header class="tools">
      <h2>"Choose a night"</h2>
      <button class="ghost icon" aria-label="Close" on.click={on.close()}>
        <Icon name={icons.x}/>
      </button>
    </header>
    <div class="nights">
      for index, night in nights key index {
        <Card number={index + 1} on.choose={choose(value)}>
          <Thumbnail house={night.house}/>
          <strong>"{index + 1}. {night.title}"</strong>
        </Card>
      }
      // A made-up night has no thumbnail, since finding its house takes a search.
      for won in progress.nights_won() {
        if won > nights.size and NightNumber.of(won) is some(number) {
          <Card number={number} on.choose={choose(value)}><strong>"Night {number}"</strong></Card>
        }
      }
    </div>
    <p class="muted">
      "A win earns a star, and another if you used no hints and took nothing back. To send a friend the night that you’re on, copy the page’s address."
    </p>
    <button on.click={choose(nights.size + 1 + Random.below(last_night - nights.size))}>
      <Icon name={icons.dices}/>"Some other night"
    </button>
  </dialog.Dialog>
}

view Card(number: NightNumber, children: view(), on.choose: NightNumber) {
  <button
    class="plain night"
    aria-current={number == session.night_number}
    on.click={on.choose(number)}
  >
    children()
    <Stars role="Teenager" count={progress.stars_for(number, as_parent: false)}/>
    <Stars role="Parent" count={progress.stars_for(number, as_parent: true)}/>
  </button>
}

view Thumbnail(house: House) {
  <svg viewBox="0 0 144 50" aria-hidden="true">
    for index, creak in house.creaks key index {
      <rect
        class="creak-{creak}"
        x={index * 12}
        y={44 - index * 4}
        width="11"
        height={6 + index * 4}
        rx="2"
      />
    }
  </svg>
}

view Stars(role: Str, count: Int) {
  <small class="tools">
    {role}
    <span class="stars" role="img" aria-label="{count} of 2 stars">
      {"★".repeat(count) + "☆".repeat(2 - count)}
    </span>
  </small>
}
