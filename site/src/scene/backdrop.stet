// The walls, the hall and the sky, which only set the scene and tell the time.
import ../rules/house { Turns }
import ../words

pub view Backdrop(turns_left: Turns) {
  <defs>
    <pattern id="wallpaper" width="48" height="56" patternUnits="userSpaceOnUse">
      <rect width="48" height="56" fill="#262a52"/>
      <rect width="24" height="56" fill="#292e59"/>
      <path d="M12 9l4 6-4 6-4-6zM36 37l4 6-4 6-4-6z" fill="#333968"/>
    </pattern>
  </defs>
  <rect width="1000" height="700" fill="url(#wallpaper)"/>
  <Sky turns_left={turns_left}/>
  <WallClock minutes={words.minutes_after_midnight(turns_left)}/>
  <Portraits/>
  <FrontDoor/>
}

view Sky(turns_left: Turns) {
  // The sky starts to lighten two hours before dawn.
  live daylight = max(0.0, 1.0 - F64(turns_left) / 8.0)

  <linearGradient id="sunrise" x2="0" y2="1">
    <stop offset="0" stop-color="#7f9be0"/>
    <stop offset="0.6" stop-color="#f3a9a0"/>
    <stop offset="1" stop-color="#ffd98c"/>
  </linearGradient>
  <clipPath id="pane"><path d="M0 160V60a60 60 0 0 1 120 0v100z"/></clipPath>
  <g transform="translate(492 36)">
    <g clip-path="url(#pane)">
      <rect width="120" height="160" fill="#0d1235"/>
      <path class="stars" d="M22 48h.1M44 22h.1M38 96h.1M100 100h.1M14 112h.1M74 116h.1M48 64h.1"/>
      <rect
        class="drifting"
        width="120"
        height="160"
        fill="url(#sunrise)"
        style.opacity={@daylight}
      />
      <g class="drifting" style.translate="0 {150 - turns_left * 10}px">
        <path d="M92 14a17 17 0 1 0 12 27 15 15 0 0 1-12-27z" fill="#fdf3cf"/>
      </g>
      <path d="M0 160v-18l18-14 18 14v6h14v-14l20-14 20 14v10l16-8 14 8v16z" fill="#090b22"/>
    </g>
    <path class="window-frame" d="M0 160V60a60 60 0 0 1 120 0v100M60 0v160M0 80h120M-10 162h140"/>
  </g>
}

view WallClock(minutes: Int) {
  <g transform="translate(92 366)">
    <circle r="44" fill="#d9d6e8" stroke="#6a4b48" stroke-width="8"/>
    for hour in 0..12 {
      <path d="M0-36v5" stroke="#555377" stroke-width="2" transform="rotate({hour * 30})"/>
    }
    <path class="hand hour" d="M0 3v-23" stroke-width="5" style.rotate="{F64(minutes) / 2.0}deg"/>
    <path class="hand minute" d="M0 5v-36" stroke-width="3" style.rotate="{minutes * 6}deg"/>
  </g>
}

view Portraits() {
  <g transform="translate(196 318) rotate(-3)" opacity="0.75">
    <rect width="78" height="60" fill="#3d4576" stroke="#84695a" stroke-width="5"/>
    <g fill="#9298c6">
      <circle cx="27" cy="22" r="8"/>
      <circle cx="52" cy="32" r="6"/>
      <path d="M13 57c0-34 28-34 28 0zM42 57c0-24 20-24 20 0z"/>
    </g>
  </g>
  <g transform="translate(322 338)" opacity="0.75">
    <ellipse rx="22" ry="28" fill="#3d4576" stroke="#84695a" stroke-width="5"/>
    <path d="M-11-12l7 6h8l7-6v15a11 10 0 0 1-22 0z" fill="#9298c6"/>
  </g>
}

view FrontDoor() {
  <g transform="translate(18 526)">
    <rect width="72" height="150" rx="2" fill="#245057" stroke="#565a8c" stroke-width="5"/>
    <path d="M14 44a22 22 0 0 1 44 0z" fill="#e9c77b" opacity="0.7"/>
    <path d="M14 60h44v74H14z" fill="none" stroke="#1a3c44" stroke-width="3"/>
  </g>
}
