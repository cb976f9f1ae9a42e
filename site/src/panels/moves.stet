// The buttons for a turn.
import ../rules/position { Move, Role }
import ../rules/standing { Choice }
import ../session
import ../words

// Someone who plays against the page keeps their own buttons while it moves, and so their focus.
pub live role: Role = match session.cast {
  :teenager => :teenager
  :parent => :parent
  :both | :neither => session.now.position.mover
}

pub view Moves() {
  live position = session.now.position

  <section class="panel">
    <header>
      <h2 class="prompt">{words.prompt(@position.mover, session.is_persons_turn)}</h2>
      <p class="muted countdown">"{@position.turns_left.with_noun("turn", "turns")} to dawn"</p>
    </header>
    <div class="moves for-{@role.name}">
      for move in Move.all.filter(move => move.role == @role) { <MoveButton move={move}/> }
    </div>
    <p class="news" role="status">{words.news(session.climb)}</p>
  </section>
}

view MoveButton(move: Move) {
  live choice = session.now.choice(move)

  <button
    class="plain move"
    id="move-{move.name}"
    aria-disabled={@choice is none or not session.is_persons_turn}
    on.click={session.attempt(move)}
  >
    <span class="name">{words.label(move)}</span>
    if @choice is some(choice) {
      <small>{words.detail(choice)}</small>
      if session.shows_reserves {
        <small class="need" class.short={not session.now.can_afford(choice.reserve)}>
          {words.need(choice.reserve)}
        </small>
      }
      if move.role == :teenager { <Price choice={choice}/> }
    } else if move.role == session.now.position.mover {
      <small>{words.refusal(session.now.position, move)}</small>
    }
  </button>
}

view Price(choice: Choice) {
  <strong
    class="price"
    class.free={choice.cost <= 0}
    class.ruinous={not session.now.can_afford(choice.cost)}
  >
    {words.price(session.now, choice)}
  </strong>
}
