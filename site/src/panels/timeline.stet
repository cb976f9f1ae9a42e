// The turns from coming home until dawn, and which of them have the refrigerator's hum.
import icons { Icon }
import ../rules/house { Turns }
import ../rules/nights { Night }
import ../words

pub view Timeline(night: Night, turns_left: Turns) {
  <ol class="timeline" aria-label="Turns until dawn">
    for turn in reverse 0..=night.start.turns_left {
      is_humming = night.house.is_humming(turn)
      <li
        class.hum={is_humming}
        class.past={turn > turns_left}
        class.dawn={turn == 0}
        class.hour={words.minutes_after_midnight(turn) % 60 == 0}
        aria-current={if turn == turns_left { "time" } else { "false" }}
      >
        <span class="time">{words.clock(turn)}</span>
        <span class="event">
          if turn == 0 {
            <Icon name={icons.sunrise}/><span>"dawn"</span>
          } else if is_humming {
            <Icon name={icons.audio_lines}/><span>"hum"</span>
          }
        </span>
      </li>
    }
  </ol>
}
