// How deeply the house is sleeping, beside how deeply it has to.
import ../rules/house { quiet_cap }
import ../rules/solver { hopeless }
import ../rules/standing { Standing }
import ../words

pub view Meter(standing: Standing) {
  live quiet = standing.quiet else 0
  live has_reserve = standing.ending() is none and standing.reserve != hopeless

  <section class="panel meter">
    <header>
      <h2>{words.depth_of_sleep(standing)}</h2>
      <p class="level"><strong>"{@quiet}"</strong>" of {quiet_cap} quiet"</p>
    </header>
    <div
      class="pips"
      role="meter"
      aria-label="Quiet"
      aria-valuemin="0"
      aria-valuemax={quiet_cap}
      aria-valuenow={@quiet}
    >
      for point in 1..=quiet_cap {
        <span
          class="pip"
          class.full={point <= @quiet}
          class.needed={@has_reserve and point <= standing.reserve}
        ></span>
      }
    </div>
    if standing.ending() is none {
      <div
        class="bracket"
        class.unused={not @has_reserve}
        style.width="{min(standing.reserve, quiet_cap) * 100 / quiet_cap}%"
      ></div>
      <p class="outlook" class.short={not standing.is_safe()}>{words.outlook(standing)}</p>
    }
  </section>
}
