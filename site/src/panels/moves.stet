// The buttons for a turn.
import ../rules/position { Move, Role }
import ../rules/solver { Reserve }
import ../rules/standing { Choice }
import ../session
import ../words

pub view Moves() {
  live position = session.shown.position

  // Each move has a button of its own, or a double click would make the other player's move too.
  // So the focus has to be handed on to them.
  fn hand_on_focus(from: Role) {
    if session.is_playing and session.offered_role != from {
      Window.focus("move-{session.offered_moves[0].name}")
    }
  }

  fn press(move: Move) {
    session.attempt(move)
    hand_on_focus(move.role)
  }

  fn wait_for_hum() {
    session.wait_for_hum()
    hand_on_focus(:teenager)
  }

  <section class="panel turn">
    <header>
      <h2 class="prompt">{words.prompt(@position.mover, session.is_persons_turn)}</h2>
      <p class="muted countdown">"{@position.turns_left.with_noun("turn", "turns")} to dawn"</p>
    </header>
    <div class="moves for-{session.offered_role.name}">
      for index, move in session.offered_moves key move {
        <MoveButton move={move} shortcut={index + 1} on.press={press(move)}/>
      }
      if session.has_hum_button { <HumButton on.press={wait_for_hum()}/> }
    </div>
    <p class="bulletin" role="status">
      <span class="news">"{words.news(session.climb)} "</span>
      if @position.mover == :teenager and @position.last_shifted is some(obstacle) {
        <span class="pinned">"The next shift can’t be the {obstacle.name}."</span>
      }
    </p>
  </section>
}

view MoveButton(move: Move, shortcut: Int, on.press) {
  live choice = session.shown.choice(move)

  <button
    class="plain move"
    id="move-{move.name}"
    aria-disabled={@choice is none or not session.is_persons_turn}
    on.click={on.press()}
  >
    <span>
      <kbd class="wide-only">"{shortcut}"</kbd><span class="name">{words.label(move)}</span>
    </span>
    if @choice is some(choice) {
      <small>{words.detail(choice)}</small>
      if session.shows_hints { <Need mover={move.role} reserve={choice.reserve}/> }
      if move.role == :teenager { <Price choice={choice}/> }
    } else if move.role == session.mover {
      <small>{words.refusal(session.shown.position, move)}</small>
    }
  </button>
}

view HumButton(on.press) {
  <button
    class="plain move"
    id="wait-for-hum"
    aria-disabled={session.waiting_offer is none}
    on.click={on.press()}
  >
    <span><kbd class="wide-only">"4"</kbd><span class="name">{words.wait_for_hum}</span></span>
    if session.waiting_offer is some(offer) {
      <small>"Until {words.clock(offer.until)}"</small>
      if session.shows_hints { <Need mover={:teenager} reserve={offer.reserve}/> }
      <strong class="price free">{words.gain(session.shown.gain_by_waiting(offer.until))}</strong>
    } else if session.is_persons_turn {
      <small>"No more hum tonight"</small>
    }
  </button>
}

view Need(mover: Role, reserve: Reserve) {
  <small class="need" class.short={not session.shown.can_afford(reserve)}>
    {words.need(mover, reserve)}
  </small>
}

view Price(choice: Choice) {
  <strong
    class="price"
    class.free={choice.cost <= 0}
    class.ruinous={not session.shown.can_afford(choice.cost)}
  >
    {words.price(session.shown, choice)}
  </strong>
}
