// Shows why a move was marked, with two lines that the page has played out from just before it.
import icons { Icon }
import ../rules/climb { Climb }
import ../rules/line { Branch, Line, is_only_move }
import ../session
import ../words
import ./stepper { Stepper }

// The id of the button that opened the lines, which gets the focus back.
var opener = ""

pub view ShowWhy(index: Int, id: HtmlName) {
  fn open() {
    @opener = copy Str(id)
    session.open_line(index, :allowed)
    Window.focus("why")
    Window.scroll_to("game")
  }

  <button id={id} on.click={open()}><Icon name={icons.split}/>"Show why"</button>
}

pub fn go_back() {
  session.close_line()
  Window.focus(@opener)
}

pub view Why(line: Line) {
  fn switch_to(branch: Branch) {
    if branch != line.branch { session.open_line(line.start_index, branch) }
  }

  <section class="panel why" id="why" tabindex="-1" aria-label="What if">
    <header class="tools">
      <h2>"What if…"</h2>
      <button class="ghost" on.click={go_back()}>
        <Icon name={icons.arrow_left}/>"Back to the review"
      </button>
    </header>
    <div class="segmented" role="group" aria-label="Line">
      for branch in Branch.all {
        <button aria-pressed={branch == line.branch} on.click={switch_to(branch)}>
          {branch.label}
        </button>
      }
    </div>
    <p class="outcome" role="status">{outcome(line.climb)}</p>
    <Moments line={line}/>
    <p class="sr-only whereabouts" role="status">{whereabouts(line)}</p>
    <Stepper
      is_first={line.shown_index == line.start_index}
      is_last={line.shown_index == line.climb.played.size}
    />
  </section>
}

fn outcome(climb: Climb) -> Text {
  index = climb.played.size - 1
  (last, time) = (climb.played[index], words.time_of(climb, index))
  match climb.latest().ending() else panic("a line goes on until the night ends") {
    :in_bed =>
      "It ends with the {last.move.name} into bed at {time}, leaving {climb.latest().quiet else 0}."
    :heard =>
      "It ends when the {last.move.name} to stair {last.to.stair} at {time} wakes the house."
    :dawn => "It ends at dawn, {words.clock(0)}, with the teenager no further than {words.place(last.to.stair)}."
  }
}

// The moment on show, for someone who can't see which row is lit.
fn whereabouts(line: Line) -> Text {
  if line.shown_index == line.start_index { return "At the start of the line." }
  index = line.shown_index - 1
  "After “{words.event(line.climb.played[index])}” at {words.time_of(line.climb, index)}."
}

// There's a row for the start, and then one for the moment that each move leads to.
view Moments(line: Line) {
  task keep_in_view {
    restart on line.branch, line.shown_index

    Window.scroll_into_view("line-{line.shown_index}")
  }

  <ol class="moments" aria-label="Moves">
    for index in line.start_index..=line.climb.played.size {
      is_shown = index == line.shown_index
      <li>
        <button
          class="plain"
          id="line-{index}"
          aria-current={if is_shown { "step" } else { "false" }}
          tabindex={if is_shown { 0 } else { -1 }}
          on.click={session.show_in_line(index)}
        >
          if index == line.start_index {
            <span class="start">
              "Start, from the real game at {words.time_of(line.climb, index)}"
            </span>
          } else {
            <LineMove climb={line.climb} index={index - 1}/>
          }
        </button>
      </li>
    }
  </ol>
}

view LineMove(climb: Climb, index: Int) {
  live choice = climb.played[index]

  <span class="line-move" class.shift={@choice.move.role == :parent}>
    <span class="when">"{words.time_of(climb, index)} "</span>
    <span class="what">"{words.event(@choice)} "</span>
    if is_only_move(climb, index) { <span class="only">"only move "</span> }
    if @choice.move.role == :teenager {
      match climb.standings[index + 1].quiet {
        some(left) => <span class="left">"{left} quiet"</span>
        none => <span class="left heard">"heard"</span>
      }
    }
  </span>
}
