// The staircase, and the doors that open onto it.
import ../rules/house { Creak, Door, House, top_stair }
import ../rules/noise { door_noise }
import ./layout { rise, staircase_foot, tread, x_of, y_of }

pub view Staircase(house: House) {
  live steps = "v-{rise}h{tread}".repeat(top_stair)

  <path
    class="stringer"
    d="M{x_of(1) - tread / 2} {y_of(0)}{@steps}H1000v88H872L{staircase_foot} {y_of(0)}z"
  />
  <rect y={y_of(0)} width="1000" height="56" fill="#3f2f3a"/>
  <rect x={x_of(top_stair)} y={y_of(top_stair)} width="150" height="9" fill="#6a4b48"/>
  for stair in 1..=top_stair {
    <Board stair={stair} creak={house.creak(stair)}/>
    <text class="stair-number" x={x_of(stair)} y={y_of(stair) + 55}>
      <tspan>"stair "</tspan>"{stair}"
    </text>
  }
}

view Board(stair: Int, creak: Creak) {
  <g class="board creak-{creak}" transform="translate({x_of(stair)} {y_of(stair)})">
    <rect x={-tread / 2 - 4} width={tread + 4} height="9" rx="3"/>
    <text x={-creak * 3} y="35">"{creak}"</text>
    for wave in 0..creak {
      <path d="M{13 - creak * 3 + wave * 5} {23 - wave * 2}q{3 + wave} {4 + wave * 2} 0 {8 + wave * 4}"/>
    }
  </g>
}

pub view Doorway(door: Door, is_open: Bool) {
  <g
    class="doorway"
    class.open={is_open}
    transform="translate({x_of(door.stair)} {y_of(door.stair)})"
  >
    // The light falls on exactly the three stairs that the door makes louder.
    <path
      class="light"
      d="M-27-136L{-tread * 3 / 2} {rise}h{tread}v-{rise}h{tread}v-{rise}h{tread}L27-136z"
    />
    <rect class="opening" x="-27" y="-136" width="54" height="138"/>
    <g class="leaf">
      <rect x="-25" y="-134" width="50" height="134"/>
      <path d="M-16-122h32v46h-32zM-16-58h32v46h-32z"/>
      <circle cx="18" cy="-67" r="3"/>
    </g>
    <text y="-146">
      if is_open { "{door.label} +{door_noise}" } else { "{door.label}" }
    </text>
  </g>
}
