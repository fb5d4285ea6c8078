// The page's state: what the owner has answered, and what follows from that.
import ./advice { advise, situation_of }
import ./answers { Answers }
import ./quote

pub var given = Answers(:washer)

pub live sheet = @given.appliance.sheet()
pub live situation = situation_of(@given)
pub live advised = advise(@situation)
pub live limit = quote.limit(@situation.fee, @situation.futures)

pub fn answer(change: pure fn(edit Answers)) { change(edit @given) }
