// Everything that moves on the stairs. Each is drawn standing at the origin.
import ../rules/noise { cat_noise }
import ./layout { x_of, y_of }

pub view Teenager(stair: Int, is_caught: Bool) {
  <g class="figure teenager" style.translate="{x_of(stair)}px {y_of(stair)}px">
    // A new key starts the hop again.
    <g class="hop" key={stair}>
      <path class="limb" d="M-5-46l-4 22-8 16M3-46l13 16-4 24" stroke="#5273bd" stroke-width="11"/>
      <path class="limb" d="M-18-8l6 4M12-5h9" stroke="#f4f1ff" stroke-width="9"/>
      <path class="limb" d="M-4-76l-19 8-4 10" stroke="#2c827d" stroke-width="9"/>
      <path d="M-33-56h9v13l5 9q-3 5-14 2z" fill="#e2685f" stroke="#f4f1ff" stroke-width="2"/>
      <path d="M-15-42q-3-42 16-44q18 2 12 44z" fill="#42b3aa"/>
      <ellipse cx="-7" cy="-83" rx="11" ry="8" fill="#2c827d"/>
      <circle cx="6" cy="-99" r="17" fill="#dfa884"/>
      <path d="M-11-92q-8-26 14-27q12-4 24 9q-10 6-24 3q-6 6-7 16z" fill="#35222b"/>
      for x in [7, 17] {
        <circle cx={x} cy="-99" r={if is_caught { 5.5 } else { 4.0 }} fill="#fff"/>
        <circle class="pupil" cx={x + 1} cy="-99.5" r="2" fill="#24223f"/>
      }
      <circle cx="13" cy="-89" r={if is_caught { 3.5 } else { 1.6 }} fill="#6d3838"/>
      <path class="limb" d="M4-74l15 10 3-13" stroke="#5ccfc4" stroke-width="9"/>
      <path class="limb" d="M22-81l-3-9" stroke="#ecbd9c" stroke-width="5"/>
    </g>
  </g>
}

// A cat that's trodden on takes refuge on the teenager's head.
pub view Cat(stair: Int, is_startled: Bool) {
  live y = y_of(stair) - (if is_startled { 116 } else { 0 })

  <g class="figure cat" style.translate="{x_of(stair)}px {@y}px">
    <path class="limb tail" d="M18-8q14-4 9-24" stroke="#d9823b" stroke-width="7"/>
    <path d="M-20 0q-4-30 20-31q26 0 23 31z" fill="#f0a052"/>
    <path d="M-29-48l9 8h9l9-8v18a13.5 12 0 0 1-27 0z" fill="#f7b56e"/>
    if is_startled {
      <path class="limb" d="M-21-32h.1M-10-32h.1" stroke="#fff" stroke-width="8"/>
      <path class="limb" d="M-21-33v2M-10-33v2M-15.5-24v1" stroke="#3a2420" stroke-width="3"/>
    } else {
      <path
        class="limb"
        d="M-24-31q3 3 6 0M-13-31q3 3 6 0M-16-25h1"
        stroke="#3a2420"
        stroke-width="2"
      />
    }
    <text x="7" y="-6">"+{cat_noise}"</text>
  </g>
}

pub view Basket(stair: Int) {
  <g class="figure basket" style.translate="{x_of(stair)}px {y_of(stair)}px">
    <circle cx="-11" cy="-37" r="12" fill="#f19db5"/>
    <circle cx="13" cy="-36" r="11" fill="#8fb8f5"/>
    <circle cx="1" cy="-42" r="11" fill="#f4f1ff"/>
    <path d="M-26-34h52l-6 34h-40z" fill="#c79a5e"/>
    <path
      d="M-24-22h48M-22-11h44M-13-34l2 34M0-34V0M13-34l-2 34"
      stroke="#92693b"
      stroke-width="2"
    />
    <rect x="-28" y="-37" width="56" height="7" rx="3.5" fill="#e0b878"/>
    <path class="limb" d="M14-39v17l-5 3" stroke="#e2685f" stroke-width="7"/>
  </g>
}
