// The review's last word, as a sentence.
import ../rules/climb { Climb }
import ../rules/review { damage, last_word, was_winnable_at }
import ../rules/solver { hopeless }
import ../rules/standing { Choice }
import ../rules/strategy { best_choice }
import ../words

pub fn explain(climb: Climb) -> Text {
  spec end = climb.played.size
  claim result.starts_with("Every move kept the climb winnable")
    == (every moment in 0..=end { was_winnable_at(climb, moment) })
  claim result.starts_with("The climb was never winnable")
    == (every moment in 0..=end { not was_winnable_at(climb, moment) })

  match last_word(climb) {
    :always_winnable => "Every move kept the climb winnable, so there’s nothing to blame."
    :never_winnable => "The climb was never winnable, so no step is to blame."
    :slip(index) => explain_slip(climb, index)
  }
}

fn explain_slip(climb: Climb, index: Int) -> Text {
  claim result.starts_with("At ")

  (before, played) = (climb.standings[index], climb.played[index])
  better = best_choice(before) else panic("a move was made after the climb had ended")
  opening = "At {words.time_of(climb, index)} the meter held {before.quiet else 0}."

  match played.move.role {
    :teenager => "{opening} “{words.event(played)}” overspent: it {what_it_did(climb, index)}. "
      + "“{words.event(better)}” needed only {amount(better)}."
    :parent => "{opening} “{words.event(played)}” reopened the climb, which then needed only {amount(played)}. "
      + "After “{words.event(better)}” it would have needed {amount(better)}."
  }
}

// Tells of an overspent move, in words that follow "it".
pub fn what_it_did(climb: Climb, index: Int) -> Text {
  outcome = match damage(climb, index) {
    :woke(cost, held) => "cost {cost}, with {held} on the meter, and woke the house"
    :fell_short(left, needed) => "left {left} where {needed} was needed"
    :past_saving(left) => "left {left}, and no meter would have been enough"
  }

  if climb.played[index].move != :wait { return outcome }
  was_humming = climb.house.is_humming(climb.standings[index].position.turns_left)
  hum = if was_humming { ", and missed the hum" } else { "" }
  "spent time that couldn’t be spared{hum}. It {outcome}"
}

fn amount(choice: Choice) -> Text {
  if choice.reserve == hopeless { "more than any meter holds" } else { "{choice.reserve}" }
}
