// The page's state: what the owner has answered, and what follows from that.
import storage
import widgets/toasts
import ./advice { advise, fitting_of, situation_of }
import ./answers { Answers }
import ./catalog { Appliance }
import ./notebook { Notebook }
import ./quote
import ./report { Report }
import ./words

live notebook = storage.slot("notebook", Notebook {}, on.outside_change: @edition += 1)

// This goes up whenever the answers are replaced all at once, here or by another tab.
pub var edition = 0

pub live given = @notebook.value.open
pub live sheet = @given.appliance.sheet()
pub live situation = situation_of(@given)
pub live advised = advise(@situation)
pub live fitting = fitting_of(@given)
pub live limit = quote.limit(@situation.fee, @situation.futures, @fitting, @given.other_offer())
pub live stated = Report(@given)

pub fn answer(change: pure fn(edit Answers)) { @notebook.change(it => change(edit it.open)) }

pub fn turn_to(appliance: Appliance) {
  @notebook.change(it => it.turn_to(appliance))
  @edition += 1
}

pub action start_over() {
  overlap if running

  await change_with_undo(
    Answers(@given.appliance),
    "The {@given.appliance.noun}'s answers were cleared.",
  )
}

pub action give_up_fitting() {
  overlap if running

  part = words.found_part(@given)
  cleared = if @given.other_price is none {
    "The quote and its credit"
  } else {
    "The quote, its credit and the other repairer's price"
  }

  await change_with_undo(
    @given.after_failed_fitting(),
    "The {part} now counts as tried. {cleared} were cleared.",
  )
}

// An Undo can be undone in its turn, if it replaced answers that were given meanwhile.
fn change_with_undo(changed: Answers, first_notice: Text) {
  var next = copy changed, notice = copy first_notice
  loop {
    replaced = swap_in(next)
    if replaced == changed or replaced == next { return }
    if not await toasts.show_with_button(notice, "Undo") { return }

    next = replaced
    notice = "The {changed.appliance.noun}'s earlier answers replaced the newer ones."
  }
}

fn swap_in(answers: Answers) -> Answers {
  @edition += 1
  @notebook.change(it => it.swap_in(answers))
}
