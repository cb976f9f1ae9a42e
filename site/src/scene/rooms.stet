// The rooms round the staircase, each of which shows one thing about the game.
import ../rules/house { Quiet }

// The parent sleeps as deeply as the meter says.
pub view ParentsRoom(quiet: Quiet?) {
  <g class="parents-room" class.awake={quiet is none}>
    <rect class="wall" width="440" height="250"/>
    <path d="M0 256h446V0" fill="none" stroke="#12132b" stroke-width="14"/>
    <Lamp/>
    <rect x="116" y="112" width="14" height="138" rx="6" fill="#7a564c"/>
    <rect x="384" y="162" width="14" height="88" rx="6" fill="#7a564c"/>
    <rect x="128" y="192" width="258" height="36" rx="5" fill="#b9b8d6"/>
    <rect x="130" y="168" width="78" height="28" rx="14" fill="#dcdaf0"/>
    <Sleeper quiet={quiet}/>
    <path d="M196 232v-56q8-22 44-20t62 12q34-10 54-10t28 30v44z" fill="#8a4f78"/>
    <path class="quilting" d="M240 160v70M286 168v62M332 164v66M200 200h182"/>
    if quiet is some(left) {
      for snore in 0..left.ceil_div(3) {
        <text
          class="snore"
          x={214 + snore * 34}
          y={132 - snore * 22}
          font-size={22 + snore * 9}
          style.animation-delay="{snore * 350}ms"
        >
          "z"
        </text>
      }
    } else {
      <path d="M240 36h172q12 0 12 12v52q0 12-12 12H256l-38 16 10-24V48q0-12 12-12z" fill="#fff"/>
      <text class="speech" x="326" y="68">"Do you know what"</text>
      <text class="speech" x="326" y="94">"time it is?"</text>
    }
  </g>
}

view Lamp() {
  <circle class="lamplight" cx="64" cy="142" r="58"/>
  <path d="M32 196h64v54h-8v-16H40v16h-8z" fill="#6a4b48"/>
  <circle cx="64" cy="215" r="3" fill="#c9a36a"/>
  <path d="M62 156h4v34h10v6H52v-6h10z" fill="#8c86a8"/>
  <path class="shade" d="M50 122h28l12 38H38z"/>
}

view Sleeper(quiet: Quiet?) {
  live is_stirring = (quiet else 0) <= 3

  <g class="sleeper">
    if quiet is none {
      <rect x="-22" y="16" width="48" height="68" rx="18" fill="#5f86c9"/>
    }
    <circle r="24" fill="#dfa884"/>
    <path d="M-25-6q-2-16-20 4Q-34-44 0-30q20 6 24 20q-26-6-49 4z" fill="#5f86c9"/>
    <circle cx="-45" cy="0" r="6" fill="#eceaf8"/>
    <Eye x={-7} is_open={quiet is none}/>
    <Eye x={11} is_open={@is_stirring}/>
    <path d="M-8 16q10-10 21 0q-10-3-21 0z" fill="#4a3230" stroke="#4a3230" stroke-width="2"/>
  </g>
}

view Eye(x: Int, is_open: Bool) {
  if is_open {
    <circle cx={x} cy="1" r="6" fill="#fff"/>
    <circle cx={x + 2} cy="2" r="2.6" fill="#24223f"/>
  } else {
    <path d="M{x - 5} 1q5 5 10 0" fill="none" stroke="#4a3230" stroke-width="2"/>
  }
}

pub view Kitchen(is_humming: Bool) {
  <path d="M160 676L860 250h140v426z" fill="#181b39"/>
  <g fill="#2b2f58">
    <path d="M440 606h130v8h-12v62h-8v-62h-90v62h-8v-62h-12z"/>
    <path d="M396 590h7v46h32v40h-7v-33h-25v33h-7zM484 592h42q-4 14-21 14t-21-14z"/>
    <rect x="620" y="594" width="190" height="82"/>
    <path d="M736 586q-4-30 20-30t20 30zM738 574l-14-14 4-3 14 9zM700 506h100v6H700z"/>
    <path d="M712 482h18v24h-18zM738 474h20v32h-20zM766 488h22v18h-22z"/>
  </g>
  <path d="M683 594v82M746 594v82" stroke="#181b39" stroke-width="3"/>
  <path d="M614 590h200M660 588v-24q10-14 20 0" fill="none" stroke="#444a7d" stroke-width="7"/>
  <g class="fridge" class.humming={is_humming} transform="translate(846 476)">
    <ellipse class="glow" cx="48" cy="96" rx="92" ry="124"/>
    <g class="cabinet">
      <rect width="96" height="198" rx="18"/>
      <path d="M0 66h96M14 30v22M14 82v38" stroke="#263c50" stroke-width="4"/>
      <path d="M46 92l30 3-3 34-30-3z" fill="#eae4cd"/>
      <circle cx="61" cy="95" r="4" fill="#e2685f"/>
    </g>
    if is_humming {
      <path
        class="waves"
        d="M-12 30q-10 24 0 48M-26 20q-14 34 0 68M108 30q10 24 0 48M122 20q14 34 0 68"
      />
      <text x="48" y="-20">"hmmmmm"</text>
    }
  </g>
}

pub view OwnRoom(is_in_bed: Bool) {
  <g transform="translate(824 0)">
    <rect width="176" height="222" fill="#352c5e"/>
    <path d="M0 0v70" stroke="#12132b" stroke-width="14"/>
    <path d="M8 22q42 34 84 4t84 8" fill="none" stroke="#191737" stroke-width="2"/>
    for i, (x, y) in [(24, 37), (52, 43), (80, 37), (112, 21), (146, 21)] key i {
      <circle cx={x} cy={y} r="5" fill="hsl({40 + i * 70} 90% 76%)"/>
    }
    <g transform="translate(96 62) rotate(4)">
      <rect width="48" height="60" fill="#1b1839"/>
      <path d="M28 8L12 34h11l-4 18 18-28H26z" fill="#e9c77b"/>
    </g>
    <path d="M62 170h8v50h-8zM166 146h10v74h-10z" fill="#7a564c"/>
    <rect x="68" y="186" width="100" height="22" fill="#b9b8d6"/>
    <rect x="128" y="172" width="38" height="16" rx="8" fill="#dcdaf0"/>
    if is_in_bed {
      <g class="tucked-in">
        <circle cx="144" cy="164" r="16" fill="#dfa884"/>
        <path d="M127 160q2-18 20-15t14 22q-8-14-34-7z" fill="#35222b"/>
        <path d="M133 165q3 3 6 0M144 166q3 3 6 0M137 172q5 5 10 0" fill="none" stroke="#4a3230"/>
        <path d="M70 190q4-24 28-20t36 2v18z" fill="#3d9a94"/>
        <text class="snore" x="104" y="156" font-size="26">"z"</text>
      </g>
    }
    <rect x="70" y="182" width="64" height="30" rx="5" fill="#3d9a94"/>
  </g>
}
