// The page's state: what the owner has answered, and what follows from that.
import storage
import ./advice { advise }
import ./answers { Answers }
import ./catalog { Appliance, FaultId }
import ./notebook { Notebook }
import ./pricing { fitting_of, situation_of }
import ./report { Report }
import ./undo { Change, Undo, UndoList }

live notebook = storage.slot("notebook", Notebook {}, on.outside_change: @edition += 1)

// This goes up whenever the answers are replaced all at once, here or by another tab.
pub var edition = 0

pub var undos = UndoList()

pub live given = @notebook.value.open
pub live sheet = @given.appliance.sheet()
pub live situation = situation_of(@given)
pub live advised = advise(@situation)
pub live fitting = fitting_of(@given)
pub live stated = Report(@given)

pub fn answer(change: pure fn(edit Answers)) { @notebook.change(it => change(edit it.open)) }

pub fn turn_to(appliance: Appliance) {
  @notebook.change(it => it.turn_to(appliance))
  @edition += 1
}

pub fn start_over() {
  fresh = Answers(@given.appliance)
  change_with_undo(:started_over, _ => fresh)
}

pub fn set_finding(finding: FaultId?) {
  change_with_undo(:new_finding, it => it.after_finding(finding))
}

// Naming the part that the technician found is one more way to say that fitting it didn't help.
pub fn set_tried(part: FaultId?) {
  if part is not none and part == @given.known_fault() {
    give_up_fitting()
  } else {
    answer(it => it.tried = part)
  }
}

pub fn give_up_fitting() {
  given_up = @given.after_failed_fitting()
  change_with_undo(:failed_fitting, _ => given_up)
}

// Every change that can be undone comes this way.
fn change_with_undo(change: Change, changed: pure fn(Answers) -> Answers) {
  before = @notebook.change(it => it.swap_in(changed(it.open)))
  @undos.record(change, before, @given)

  // A finding changes only the prices that go with it, so anything else that's half-typed can stay.
  if change != :new_finding { @edition += 1 }
}

pub fn bring_back(undo: Undo) {
  replaced = @notebook.change(it => it.swap_in(undo.answers))
  @undos.bring_back(undo, replaced)
  @edition += 1
}

pub fn forget(undo: Undo) { @undos.forget(undo) }
