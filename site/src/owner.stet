// The page's state: what the owner has answered, and what follows from that.
import storage
import widgets/toasts
import ./advice { advise, situation_of }
import ./answers { Answers }
import ./catalog { Appliance }
import ./notebook { Notebook }
import ./quote
import ./report { Report }

live notebook = storage.slot("notebook", Notebook {})

// This goes up whenever the answers are replaced all at once.
pub var edition = 0

pub live given = @notebook.value.open
pub live sheet = @given.appliance.sheet()
pub live situation = situation_of(@given)
pub live advised = advise(@situation)
pub live limit = quote.limit(@situation.fee, @situation.futures)
pub live stated = Report(@given)

pub fn answer(change: pure fn(edit Answers)) { @notebook.change(it => change(edit it.open)) }

pub fn turn_to(appliance: Appliance) {
  @notebook.change(it => it.turn_to(appliance))
  @edition += 1
}

pub action start_over() {
  overlap if running

  before = copy @given
  fresh = Answers(before.appliance)
  replace_answers(fresh)
  if before == fresh { return }

  if await toasts.show_with_button("The {before.appliance.noun}'s answers were cleared.", "Undo") {
    replace_answers(before)
  }
}

fn replace_answers(answers: Answers) {
  turn_to(answers.appliance)
  answer(it => it = answers)
}
