// The meter through the night, as bars, against a line for the safe reserve.
import ../rules/climb { Climb }
import ../rules/review { moves_judged }
import ../rules/solver { hopeless }
import ../words

const left = 20.0
const plot_width = 300.0
const baseline = 112

fn y_of(points: Int) -> Int { baseline - points * 8 }

// A move is marked over the moment at which it was chosen.
fn marker(index: Int, column: F64) -> Text { "M{left + (F64(index) + 0.5) * column} 13l-6-10h12z" }

pub view Chart(climb: Climb, selected: Int, on.select: Int) {
  live column = plot_width / F64(climb.standings.size)
  live overspent = moves_judged(climb, :overspent)
  live reopened = moves_judged(climb, :reopened)

  <svg
    class="chart"
    viewBox="0 0 320 128"
    role="img"
    aria-label="The meter and the safe reserve at each move"
  >
    for points in [0, 6, 12] {
      <text x="15" y={y_of(points) + 4} text-anchor="end">"{points}"</text>
    }
    <text x={left} y="126">{words.time_of(climb, 0)}</text>
    <text x="320" y="126" text-anchor="end">{words.clock(climb.latest().turn_on_clock())}</text>
    for index, standing in climb.standings key index {
      top = y_of(standing.quiet else 0)
      <g
        class="moment"
        role="presentation"
        class.selected={index == selected}
        class.short={not standing.is_safe()}
        transform="translate({left + F64(index) * @column} 0)"
        on.click={on.select(index)}
      >
        <rect class="lane" width={@column} height={baseline + 2} rx="3"/>
        <rect class="bar" x="1" y={top} width={@column - 2.0} height={baseline - top} rx="2"/>
        if standing.ending() is none and standing.reserve != hopeless {
          <rect class="reserve" y={y_of(standing.reserve) - 1} width={@column} height="3"/>
        }
      </g>
    }
    for index in @overspent { <path class="overspent" d={marker(index, @column)}/> }
    for index in @reopened { <path class="reopened" d={marker(index, @column)}/> }
  </svg>
  <p class="legend">
    <span class="for-bar">"Quiet"</span>
    <span class="for-short">"Too little"</span>
    <span class="for-reserve">"Safe reserve"</span>
    if not @overspent.is_empty() { <span class="for-overspent">"Overspent"</span> }
    if not @reopened.is_empty() { <span class="for-reopened">"Reopened"</span> }
  </p>
}
