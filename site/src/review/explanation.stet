// The review's last word, as a sentence.
import ../rules/climb { Climb }
import ../rules/review { last_word, was_winnable_at }
import ../rules/solver { hopeless }
import ../rules/standing { Choice, Standing }
import ../rules/strategy { best_choice }
import ../words

pub fn explain(climb: Climb) -> Text {
  spec end = climb.played.size
  claim result.starts_with("Every move kept the climb winnable")
    == (every moment in 0..=end { was_winnable_at(climb, moment) })
  claim result.starts_with("The climb was never winnable")
    == (every moment in 0..=end { not was_winnable_at(climb, moment) })

  match last_word(climb) {
    :always_winnable => "Every move kept the climb winnable, so there’s nothing to blame."
    :never_winnable => "The climb was never winnable, so no step is to blame."
    :slip(index) => explain_slip(climb.standings[index], climb.played[index])
  }
}

fn explain_slip(before: Standing, played: Choice) -> Text {
  better = best_choice(before) else panic("a move was made after the climb had ended")
  opening = "At {words.clock(before.position.turns_left)} the meter held {before.quiet else 0}."

  match played.move.role {
    :teenager => "{opening} “{words.event(played)}” overspent: it needed {amount(played)}. "
      + "“{words.event(better)}” needed only {amount(better)}."
    :parent => "{opening} “{words.event(played)}” reopened the climb, which then needed only {amount(played)}. "
      + "After “{words.event(better)}” it would have needed {amount(better)}."
  }
}

fn amount(choice: Choice) -> Text {
  if choice.reserve == hopeless { "more than any meter holds" } else { "{choice.reserve}" }
}
