// What the game draws over the house.
import ../rules/climb { Climb }
import ../rules/position { Move, Position }
import ../rules/solver { hopeless }
import ../rules/standing { Choice, Standing }
import ../words
import ./layout { picture_height, picture_width, staircase_foot, x_of, y_of }

// The legal moves, for someone who'd rather click on the stairs than on the buttons.
pub view Targets(standing: Standing, on.choose: Move) {
  for choice in standing.choices {
    (x, y) = target_point(standing.position, choice)
    <g
      class="target target-{choice.move.name}"
      role="presentation"
      class.for-parent={choice.move.role == :parent}
      class.ruinous={not standing.can_afford(choice.cost)}
      transform="translate({x} {y})"
      on.click={on.choose(choice.move)}
    >
      <title>{words.label(choice.move)}</title>
      <circle r={if choice.move.role == :teenager { 23 } else { 16 }}/>
      match choice.move {
        :step | :stretch | :wait => <text y="7">{words.price(standing, choice)}</text>
        :cat_down | :basket_down | :door_down => <path d="M3-7l-7 7 7 7"/>
        :cat_up | :basket_up | :door_up => <path d="M-3-7l7 7-7 7"/>
      }
    </g>
  }
}

fn target_point(from: Position, choice: Choice) -> (Int, Int) {
  match choice.move {
    :step | :stretch => above(choice.to.stair, if choice.to.stair == from.cat { 76 } else { 30 })
    :wait => above(from.stair, if from.stair == from.cat { 192 } else { 148 })
    :cat_down => above(from.cat, cat_height(from), aside: -17)
    :cat_up => above(from.cat, cat_height(from), aside: 17)
    :basket_down => above(from.basket, 72, aside: -17)
    :basket_up => above(from.basket, 72, aside: 17)
    :door_down => above(from.door.stair, 116, aside: -17)
    :door_up => above(from.door.stair, 116, aside: 17)
  }
}

// No two of the parent's circles are closer than this in the picture. overlays.css relies on it to
// know when they're a fingertip apart.
pub proof fn shifts_keep_their_distance(from: Position, one: Choice, other: Choice) {
  require from.cat != from.basket
  require one.move.role == :parent and other.move.role == :parent and one.move != other.move

  spec (a, b) = (target_point(from, one), target_point(from, other))
  spec (across, up) = ((a.0 - b.0).abs(), (a.1 - b.1).abs())
  claim across >= 31 or up >= 31 or (across >= 30 and up >= 6)
}

fn cat_height(position: Position) -> Int {
  if position.cat == position.stair { 186 } else { 72 }
}

fn above(stair: Int, height: Int, aside: Int = 0) -> (Int, Int) {
  (x_of(stair) + aside, y_of(stair) - height)
}

// A word floats up from where a move lands, and is larger for a louder one.
pub view Outburst(choice: Choice) {
  <text
    class="outburst"
    class.loud={choice.cost > 0}
    x={x_of(choice.to.stair)}
    y={y_of(choice.to.stair) - 140}
    font-size={26 + max(choice.cost, 0) * 3}
  >
    {words.outburst(choice)}
  </text>
}

// A reserve goes below its stair's name. There's no room for the hall's to be lower than stair 1's.
pub view StairReserves(standing: Standing) {
  for stair, reserve in standing.stair_reserves key stair {
    <g
      class="stair-reserve"
      class.short={not standing.is_stair_safe(stair)}
      transform="translate({x_of(stair)} {y_of(max(stair, 1)) + 64})"
    >
      <rect x="-27" width="54" height="26" rx="13"/>
      <text y="20">
        if reserve == hopeless { "×" } else { "{reserve}" }
      </text>
    </g>
  }
}

// Frames the board of each move that's blamed. Of those whose labels would overlap, the latest
// speaks for them all.
pub view Blames(climb: Climb, blamed: [Int]) {
  for index in blamed {
    stair = climb.played[index].to.stair
    group = blamed.filter(other => label_row(climb.played[other].to.stair) == label_row(stair))
    <g class="blame" transform="translate({x_of(stair)} {y_of(stair)})">
      // The hall has no creak to frame, and its reserve is just below.
      <path class="frame" d="M-39-5h78v{if stair == 0 { 22 } else { 47 }}h-78z"/>
      if group.size == 1 {
        <BlameLabel stair={stair} detail="at {words.time_of(climb, index)}"/>
      } else if group.last() == index {
        <BlameLabel stair={stair} detail="{group.size} times"/>
      }
    </g>
  }
}

// The picture's edges push the labels of the three lowest stairs together, and of the three
// highest.
fn label_row(stair: Int) -> Int { stair.clamp(2, 10) }

const label_width = 212

// A label goes no further right than this, which leaves a margin at the picture's edge.
const rightmost_label = picture_width - label_width - 10

// Nor does it go lower than the middle of the floor, which runs from the hall to the bottom edge.
const lowest_label = (y_of(0) + picture_height) / 2

view BlameLabel(stair: Int, detail: Str) {
  // The label hangs under the staircase and its reserves, and stays inside the picture.
  live left = (x_of(stair) + 56).clamp(staircase_foot, rightmost_label) - x_of(stair)
  live drop = min(lowest_label - y_of(stair), 80 + max(56 - @left, 0) / 2)

  if stair == 0 {
    // Stair 1's name and reserve bar the way from the hall, so its label goes over the front door.
    <path class="pointer" d="M-39-5L-60-178"/>
    <rect x="-78" y="-236" width="128" height="58" rx="17"/>
    <text x="-14" y="-212">"Overspent "<tspan x="-14" dy="23">{detail}</tspan></text>
  } else {
    <path class="pointer" d="M39 20L{max(@left + 14, 39)} {@drop}"/>
    <rect x={@left} y={@drop - 17} width={label_width} height="34" rx="17"/>
    <text x={@left + label_width / 2} y={@drop + 7}>"Overspent {detail}"</text>
  }
}
