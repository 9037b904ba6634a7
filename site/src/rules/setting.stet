// A study inside one hospital is referred, since the page can't tell one hospital from one mouse.
// Its owner can, so she's told when the outermost thing may be left out.
import ./answers { Answers }
import ./counts
import ./division

// Whether the outermost level is one thing that does nothing but hold the others. It's false while
// an open question could still give that thing a part.
pub fn may_be_only_the_setting(answers: Answers) -> Bool {
  total = counts.total(answers, 0) catch _ { return false }
  if total != 1 or answers.levels.size == 1 { return false }

  for index, treatment in answers.treatments {
    counted_at = if answers.is_in_turn(treatment) {
      answers.chosen_level(treatment.level)
    } else {
      division.home_level(answers, index)
    }

    if not is_inside(counted_at) { return false }
  }

  match answers.repeats.kind {
    some(:once | :readings) => true
    some(:over_time | :in_turn) => is_inside(answers.chosen_level(answers.repeats.level))
    none => false
  }
}

fn is_inside(level: Size?) -> Bool { level is some(known) and known > 0 }
