// The page's state: what the owner has answered, and what follows from that.
import ./advice { advise, situation_of }
import ./answers { Answers }
import ./catalog { Appliance }
import ./notebook { Notebook }
import ./quote { Choice }

var notebook = Notebook {}

pub live given = @notebook.open
pub live sheet = @given.appliance.sheet()
pub live situation = situation_of(@given)
pub live advised = advise(@situation)
pub live limit = quote.limit(@situation.fee, @situation.futures)

// The advice once the fee is paid. It needs a quote, unless none would be low enough.
pub live choice: Choice? = match @given.quote {
  some(quoted) => quote.judge(quoted, @situation.fee, @situation.futures)
  none => if @limit is none { :replace } else { none }
}

pub fn answer(change: pure fn(edit Answers)) { change(edit @notebook.open) }

pub fn turn_to(appliance: Appliance) { @notebook.turn_to(appliance) }
