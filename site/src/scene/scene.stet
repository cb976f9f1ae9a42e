// The house in cross-section, at one moment of a climb.
import ../rules/house { Door, House }
import ../rules/standing { Standing }
import ../words
import ./backdrop { Backdrop }
import ./figures { Basket, Cat, Teenager }
import ./layout { picture_height, picture_width }
import ./rooms { Kitchen, OwnRoom, ParentsRoom }
import ./stairs { Doorway, Staircase }

// The children are drawn on top.
pub view Scene(house: House, standing: Standing, children: view()) {
  live position = standing.position
  live is_in_bed = standing.ending() == :in_bed

  <svg
    class="scene"
    viewBox="0 0 {picture_width} {picture_height}"
    role="img"
    aria-label={words.describe(house, @position)}
  >
    <Backdrop turns_left={standing.turn_on_clock()}/>
    <ParentsRoom quiet={if standing.ending() == :dawn { none } else { standing.quiet }}/>
    <OwnRoom is_in_bed={@is_in_bed}/>
    <Kitchen is_humming={house.is_humming(standing.turn_on_clock())}/>
    for door in Door.all { <Doorway door={door} is_open={door == @position.door}/> }
    <Staircase house={house}/>
    <Basket stair={@position.basket}/>
    if not @is_in_bed {
      <Teenager stair={@position.stair} is_caught={standing.ending() is not none}/>
    }
    <Cat stair={@position.cat} is_startled={@position.cat == @position.stair}/>
    children()
  </svg>
}
